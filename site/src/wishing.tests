import test_tabs { BoundingBox, BrowserTab, css, wait }
import ./helpers { Seeded, debtors, go_by, note_at, screens, start }
import ./luck { Luck }

// With this seed, Miso lands on 72, 79 and 69 in a lullaby, if nobody has moved.
with test_tabs, Luck = Seeded { by: 753_859 }

const wish = "Miso wishes for F major or A minor"

fn just_before_the_wish() -> BrowserTab {
  tab = start("Lullaby", frame_rate: 5)
  wait(15s)
  expect note_at(tab, ".target") == 69 and tab.count(css(".wish")) == 0
  tab
}

fn wishing() -> BrowserTab {
  tab = just_before_the_wish()
  wait(400ms)
  expect note_at(tab, ".key.by-miso") == 69
  tab
}

test "a wish says whose it is and names its chords, until it's granted" {
  tab = wishing()
  expect tab.texts(css(".wish")) == [wish] and debtors(tab) == ["horn"]
  expect tab.texts(css(".wish span:has(.sun) strong")) == ["F major"]
  expect tab.texts(css(".wish span:has(.moon) strong")) == ["A minor"]
  expect tab.is_visible("60 purrs")
  tab.press("f")
  expect tab.count(css(".wish")) == 0
  expect tab.texts(css(".purrs > *")) == ["Streak 3 · ×1", "140 purrs"]
}

fn holds(outer: BoundingBox, inner: BoundingBox) -> Bool {
  outer.x <= inner.x
    and inner.x + inner.width <= outer.x + outer.width
    and outer.y <= inner.y
    and inner.y + inner.height <= outer.y + outer.height
}

fn buttons_on_every_screen(tab: BrowserTab) -> List<BoundingBox> {
  screens.flat_map(((width, height)) => {
    tab.resize(width, height)
    tab.bounding_boxes(css("button"))
  })
}

test "on any screen, a wish can be read in full, covers nothing and moves no button" {
  set_time_limit(120s)
  tab = just_before_the_wish()
  before = buttons_on_every_screen(tab)
  wait(400ms)
  expect buttons_on_every_screen(tab) == before

  // These take the two upper pins, with their timers, as near to the wish as they can go.
  for key in "zzzxaaaaaaqqqqqq".chars { tab.press("{key}") }
  expect note_at(tab, ".pin.by-clarinet") == 64 and note_at(tab, ".pin.by-horn") == 55
  expect debtors(tab)[..2] == ["clarinet", "horn"]
  for (width, height) in screens {
    tab.resize(width, height)
    card = tab.bounding_box(css(".wish"))
    expect holds(BoundingBox { x: 0.0, y: 0.0, width: F64(width), height: F64(height) }, card)
    expect tab.bounding_boxes(css(".wish :is(em, strong, svg)"))
      .all(words => holds(card, words) and words.height >= 11.0)
    expect not tab.bounding_boxes(css(".pin, .stop, .rail text, .key, button"))
      .any(box => box.overlaps(card))
  }
}

test "a wish outlasts a pause, but not its piece" {
  tab = wishing()
  tab.press("escape")
  wait(1m)
  go_by(tab, "Carry on")
  expect tab.texts(css(".wish")) == [wish]
  for button in ["Pause", "Leave this piece", "Play Lullaby"] { go_by(tab, button) }
  expect tab.count(css(".wish")) == 0
}
