// Wishes, their suns and moons, and what granting one does.
import test_tabs { BoundingBox, BrowserTab, css, open_tab, wait }
import ../luck { Luck }
import ./support/boxes { box_of, boxes_of, expect_clear_of, holds, resize_to, screens }
import ./support/helpers {
  debtors, follow_signs, go_by, landings_in, marks_in, name_on_stage, note_at, press_keys,
  press_rail, signs_in, tap_rail, ways_out,
}
import ./support/setups { Seeded, crowded, just_before_the_wish, start, wishing, wishing_luck }

with test_tabs, Luck = wishing_luck

const wish = "Miso wishes for F major or A minor"

test "a wish says whose it is and names its chords, until it's granted" {
  tab = wishing()
  expect tab.texts(css(".wish")) == [wish] and debtors(tab) == ["horn"]
  expect tab.texts(css(".wish span:has(.sun) strong")) == ["F major"]
  expect tab.texts(css(".wish span:has(.moon) strong")) == ["A minor"]
  expect tab.is_visible("60 purrs")
  tab.press("f")
  expect tab.count(css(".wish")) == 0
  expect tab.texts(css(".purrs > *")) == ["Streak 3 · ×1", "140 purrs"]
}

fn buttons_on_every_screen(tab: BrowserTab) -> List<BoundingBox> {
  screens.flat_map(((width, height)) => {
    tab.resize(width, height)
    boxes_of(tab, "button")
  })
}

fn expect_wish_readable(tab: BrowserTab) {
  for size in screens {
    window = resize_to(tab, size)
    card = box_of(tab, ".wish")
    expect holds(window, card)
    expect boxes_of(tab, ".wish :is(em, strong, svg)")
      .all(words => holds(card, words) and words.height >= 11.0)
    expect_clear_of(card, boxes_of(tab, ".pin, .stop, .rail text, .key, button"))
  }
}

test "on any screen, a wish can be read in full, covers nothing and moves no button" {
  set_time_limit(120s)
  tab = just_before_the_wish()
  before = buttons_on_every_screen(tab)
  wait(400ms)
  expect buttons_on_every_screen(tab) == before

  // These take the two upper pins, with their timers, as near to the wish as they can go.
  press_keys(tab, "zzzxaaaaaaqqqqqq")
  expect note_at(tab, ".pin.by-clarinet") == 64 and note_at(tab, ".pin.by-horn") == 55
  expect debtors(tab)[..2] == ["clarinet", "horn"]
  expect_wish_readable(tab)
}

// With this seed, Pepper has as long a wish as there is.
test "a longer wish fits as well" with Luck = Seeded { by: 11 } {
  set_time_limit(120s)
  tab = start("Zoomies", frame_rate: 5)
  wait(21400ms)
  expect tab.texts(css(".wish")) == ["Pepper wishes for A♭ major or A♭ minor"]
  expect_wish_readable(tab)
}

test "a wish outlasts a pause, but not its piece" {
  set_time_limit(120s)
  tab = wishing()
  tab.press("escape")
  wait(1m)
  go_by(tab, "Carry on")
  expect tab.texts(css(".wish")) == [wish] and signs_in(tab) == ["clarinet 77 sun", "horn 69 moon"]
  for button in ["Pause", "Leave this piece", "Play Lullaby"] { go_by(tab, button) }
  expect tab.count(css(".wish, .sun, .moon")) == 0

  // It's the same stroll again, so the count should be that of a tab that has played only this.
  fresh = start("Lullaby", frame_rate: 5)
  wait(81s)
  expect tab.texts(css(".total p")) == fresh.texts(css(".total p"))
  expect tab.has_text(css(".total"), "wishes granted")
}

test "the suns and moons show on the rails and the arrows, and follow the voices" {
  tab = wishing()
  expect signs_in(tab) == ["clarinet 77 sun", "horn 69 moon"] and ways_out(tab, "horn").has(69)
  tab.press("e")
  expect signs_in(tab) == ["clarinet 76 moon", "horn 65 sun", "horn 69 sun"]
  tab.press("a")
  expect signs_in(tab).is_empty() and tab.is_visible("140 purrs")
}

fn central_half(box: BoundingBox) -> BoundingBox {
  BoundingBox {
    x: box.x + box.width / 4.0,
    y: box.y + box.height / 4.0,
    width: box.width / 2.0,
    height: box.height / 2.0,
  }
}

test "a sun, a moon and a green spot on one step can all be seen, on any screen" {
  set_time_limit(120s)
  tab = crowded()
  for (width, height) in screens {
    tab.resize(width, height)
    signs = boxes_of(tab, ".disc")
    others = boxes_of(tab, ".way-out, .pin .face, .timer text")
    for i, sign in signs {
      expect sign.width >= 9.5
      expect_clear_of(central_half(sign), signs[..i] + others)
    }
  }
}

test "a horn that leaps and sours has no signs, and a tap on it grants the wish" {
  set_time_limit(120s)
  tab = wishing()
  tap_rail(tab, "horn", 72)
  expect tab.is_visible("60 purrs") and signs_in(tab).is_empty()
  wait(6s)
  expect tab.texts(css(".pin.by-horn")) == ["sour"] and signs_in(tab).is_empty()
  press_rail(tab, "horn", 72)
  expect tab.texts(css(".forecast")) == ["C · Fits · Sounds Am/C · Grants the wish"]
  tab.pointer_up()
  expect tab.texts(css(".purrs > *")) == ["Streak 0 · ×1", "110 purrs"]
}

// Grants the first two wishes that it can by the `emblems` in turn, and otherwise moves nothing. It
// gives the number of wishes that it saw, and the name of each chord that granted one.
fn play_for(tab: BrowserTab, emblems: [Text]) -> (Int, List<Text>) {
  var wishful_landings = Set<Int>(), granted = List<Text>()
  while tab.count(css("#chords")) == 0 {
    if tab.count(css(".wish")) > 0 { wishful_landings.add(landings_in(tab)) }

    if emblems.get(granted.size) is some(emblem) and tab.count(css(".wish .{emblem}")) > 0 {
      follow_signs(tab, emblem)
      granted.push(name_on_stage(tab))
    }

    wait(1s)
  }

  (wishful_landings.size, granted)
}

test "the review counts the wishes, and the playback, its link and the last duet mark just those" {
  set_time_limit(120s)
  tab = start("Lullaby", frame_rate: 4)
  (made, granted) = play_for(tab, ["sun", "moon"])
  expect made > 2 and tab.is_visible("2 of {made} wishes granted")
  marks = marks_in(tab)
  expect marks.filter(mark => mark != "") == ["sun", "moon"]
  expect tab.texts(css("#chords li:has(.mark) strong")) == granted
  (purrs, _) = tab.texts(css(".total strong"))[0].cut(' ')

  tab.click("Copy link")
  (_, duet) = (tab.copied() else "").cut('#')
  expect marks_in(open_tab("/#{duet else ""}", browser: "friend")) == marks

  tab.reload()
  expect tab.is_visible("Best: {purrs}")
  tab.click("Mute")
  tab.click("Hear your last duet")
  expect marks_in(tab) == marks
}

test "the kitten is delighted for a moment, and shows the mood and what it paid" {
  tab = wishing()
  expect tab.count(css(".is-delighted, .delight")) == 0
  tab.press("f")
  expect tab.count(css(".cat.by-miso.is-delighted")) == 1 and tab.texts(css(".delight")) == ["+50"]
  expect tab.count(css(".delight .moon")) > 0 and tab.count(css(".sun")) == 0
  expect tab.texts(css(".coach")) == ["A minor! Miso is delighted, and gives you 50 purrs."]
  wait(2200ms)
  expect tab.count(css(".is-delighted, .delight")) == 0
}

test "a kitten that's already crouching again keeps its warning, and still shows its delight" {
  tab = wishing()
  wait(4500ms)
  tab.press("f")
  expect tab.count(css(".cat.by-miso.is-crouching")) == 1 and tab.texts(css(".delight")) == ["+50"]
}
