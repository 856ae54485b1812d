// What has to fit the window, and on which screens. What's drawn on the stage is in stage.tests.
import test_tabs { BoundingBox, BrowserTab, becomes_true, css, open_tab, wait }
import ../luck { Luck }
import ./support/boxes {
  box_of, boxes_of, expect_apart, expect_between_sides, expect_clear_of, expect_in_view, four_sizes,
  holds, resize_to, screens,
}
import ./support/helpers { go_by, notes_of, tap_rail, tap_rails }
import ./support/setups {
  long_name_luck, longest_names, open_with, ready_for_long_names, short_duet, start,
}

with test_tabs

// A piece.

const piece_parts = "button, div.trail, .chord-name > *, .purrs > *, .stage, .coach"

// It gives the places of the buttons, at each size in turn.
fn expect_piece_in_view(tab: BrowserTab) -> List<BoundingBox> {
  expect tab.count(css(".pads .voice button")) == 12 and tab.is_visible("Oops")
  four_sizes.flat_map(size => {
    window = resize_to(tab, size)
    expect holds(window, box_of(tab, "main"))
    expect_in_view(window, boxes_of(tab, piece_parts))
    expect boxes_of(tab, ".pads button").all(box => box.width >= 34.0 and box.height >= 44.0)
    boxes_of(tab, "button")
  })
}

test "the stage, the coach, the arrows and Oops are in view, and no button moves with Oops" {
  set_time_limit(120s)
  tab = start("Lullaby", has_touch: each(false, true))
  expect tab.is_disabled("Oops")
  places = expect_piece_in_view(tab)
  tab.press("z")
  expect tab.is_enabled("Oops") and expect_piece_in_view(tab) == places

  // This is the coach's longest sentence.
  tab.resize(1280, 800)
  for note in [78, 72] { tap_rail(tab, "clarinet", note) }
  tab.press("v")
  expect tab.has_text(css(".coach"), "The clash has gone, but the clarinet still owes")
  expect expect_piece_in_view(tab) == places
}

test "the longest chord names fit beside the masthead's buttons" with Luck = long_name_luck {
  set_time_limit(120s)
  tab = ready_for_long_names(has_touch: true)
  for name in longest_names {
    tab.resize(1280, 800)
    tap_rails(tab, name.notes)
    expect tab.texts(css(".chord-name > *")) == [name.symbol, name.words]
    _ = expect_piece_in_view(tab)
  }
}

// The readouts above the stage.

fn expect_readouts_clear(tab: BrowserTab) {
  for size in screens {
    window = resize_to(tab, size)
    boxes = boxes_of(tab, ".masthead, div.trail, .chord-name > *, .purrs, .review, .total, .stage")
    expect_between_sides(window, boxes)
    expect_apart(boxes)
    expect_clear_of(box_of(tab, ".chord-name"), boxes_of(tab, ".stage"))
  }
}

test "nothing above the stage overlaps or is cut off, through a whole piece and its review" {
  set_time_limit(120s)
  tab = start("Zoomies", frame_rate: 4)
  for key in "sqcdwxfe".chars {
    tab.press("{key}")
    expect_readouts_clear(tab)
    wait(11s)
  }

  expect tab.count(css(".review")) == 1
  expect_readouts_clear(tab)
}

test "a chord with a very long name fits too" {
  tab = open_tab("/#duet=utksv")
  expect tab.texts(css(".chord-name span"))[0].char_count() >= 60
  expect_readouts_clear(tab)
}

// A playback.

const playback_parts =
  ".review > *, .total > *, .chord-name > *, .masthead button, .stage, #chords, .controls button"

test "when Zoomies ends, its result is in view with all else, and stays so while the duet plays" {
  set_time_limit(120s)
  tab = start("Zoomies", frame_rate: 5, has_touch: true)
  window = resize_to(tab, four_sizes[each(0..4)])
  wait(80s)
  expect becomes_true(3s, () => tab.count(css("#chords")) == 1)
  expect tab.texts(css(".review h2, .total > *")).size == 4 and tab.is_visible(css(".stars"))
  expect tab.count(css(".controls button")) == 4
  for _ in 0..8 {
    expect tab.is_visible("Pause")
    expect_in_view(window, boxes_of(tab, playback_parts))
    wait(3s)
  }
}

test "a friend's link and the last duet open with their greeting and all else in view" {
  set_time_limit(120s)
  tab = start("Lullaby", frame_rate: 5, has_touch: true)
  tab.store(:local, "last_duet", short_duet)
  for size in four_sizes {
    window = resize_to(tab, size)
    tab.visit("/#duet=2tm__2tmi_2umi_")
    expect tab.is_visible("A duet for you")
    expect_in_view(window, boxes_of(tab, playback_parts))
    tab.visit("/#")
    tab.press_in("Hear your last duet", "enter")
    expect tab.is_visible("Your last duet")
    expect_in_view(window, boxes_of(tab, playback_parts))
  }
}

// If all of the page is in the window, nothing can scroll any of it away.
fn expect_playback_fits(tab: BrowserTab) {
  for size in four_sizes {
    window = resize_to(tab, size)
    expect holds(window, box_of(tab, "main"))
    expect_in_view(window, boxes_of(tab, playback_parts))
    cards = boxes_of(tab, "#chords button")
    for words in ["#chords strong", "#chords .notes"] {
      for i, box in boxes_of(tab, words) { expect holds(cards[i], box) }
    }
  }
}

test "no playback is larger than the window, whatever it has to say" with Luck = long_name_luck {
  set_time_limit(120s)
  tab = ready_for_long_names(has_touch: each(false, true))
  tab.set_storage_full(true)
  for name in longest_names { tap_rails(tab, name.notes) }
  wait(72s)
  expect tab.has_text(css(".notices"), "couldn't be saved") and tab.is_visible(css(".total"))
  expect_playback_fits(tab)
  tab.click("Dismiss")
  expect_playback_fits(tab)
  for name in longest_names {
    tab.click(css("#chords strong", text: name.symbol))
    expect tab.texts(css(".chord-name strong")) == [name.symbol]
    expect_playback_fits(tab)
  }

  // After a very long name come all twelve semitones, whose symbols have nowhere to break.
  keys = "mnopqrstuvwxy"
  semitones = List.filled_by(12, i => "_{keys[i + 1..i + 2]}_{keys[i..i + 1]}_")
  tab.visit("/#duet=utksv{semitones.join("")}")
  expect tab.is_visible("A duet for you")
  expect_playback_fits(tab)
}

// The menu, and each screen in turn.

test "the last duet is offered without scrolling, on any screen that has room for the pieces" {
  tab = open_with("last_duet", short_duet)
  for size in screens.filter(screen => screen != (1280, 600)) {
    window = resize_to(tab, size)
    expect holds(window, tab.bounding_box("Hear your last duet"))
  }
}

test "each screen fits a phone, where a finger can drag a pin" {
  tab = open_tab("/#duet=2tm__2tmi_2umi_")
  tab.resize(360, 720)
  tab.click("Mute")
  for next in ["Accompany a kitten yourself", "Play Zoomies", "How it works"] {
    expect not tab.overflows_horizontally(css("html"))
    expect boxes_of(tab, "main > * > button, .pads").all(box => box.y + box.height <= 720.0)
    go_by(tab, next)
  }

  tab.click("Got it")
  go_by(tab, "Carry on")
  tab.finger_down(css(".stage"), 216.0, 227.0)
  tab.finger_move(css(".stage"), 174.0, 227.0)
  tab.finger_up()
  expect notes_of(tab, ["cello"]) == [57]
}
