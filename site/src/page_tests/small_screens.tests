// All that a piece is played with has to be in view at once.
import test_tabs { BoundingBox, BrowserTab, css, wait }
import ../luck { Luck }
import ./support/helpers { Seeded, four_sizes, holds, start_with, tap_rail, voices }

with test_tabs

// It gives the places of the buttons, at each size in turn.
fn expect_all_in_view(tab: BrowserTab) -> List<BoundingBox> {
  expect tab.count(css(".pads .voice button")) == 12 and tab.is_visible("Oops")
  four_sizes.flat_map(((width, height)) => {
    tab.resize(width, height)
    window = BoundingBox { x: 0.0, y: 0.0, width: F64(width), height: F64(height) }
    expect holds(window, tab.bounding_box(css("main")))
    boxes =
      tab.bounding_boxes(css("button, div.trail, .chord-name > *, .purrs > *, .stage, .coach"))
    for i, box in boxes {
      expect holds(window, box) and not boxes[..i].any(other => other.overlaps(box))
    }

    expect tab.bounding_boxes(css(".pads button"))
      .all(box => box.width >= 34.0 and box.height >= 44.0)
    tab.bounding_boxes(css("button"))
  })
}

test "the stage, the coach, the arrows and Oops are in view, and no button moves with Oops" {
  set_time_limit(120s)
  tab = start_with("Lullaby", has_touch: each(false, true))
  expect tab.is_disabled("Oops")
  places = expect_all_in_view(tab)
  tab.press("z")
  expect tab.is_enabled("Oops") and expect_all_in_view(tab) == places

  // This is the coach's longest sentence.
  tab.resize(1280, 800)
  for note in [78, 72] { tap_rail(tab, "clarinet", note) }
  tab.press("v")
  expect tab.has_text(css(".coach"), "The clash has gone, but the clarinet still owes")
  expect expect_all_in_view(tab) == places
}

// With this seed, Miso is on 73 and Pepper on 58 after ten seconds. No chord has longer words than
// the first of these, or a longer symbol than the second.
test "the longest chord names fit beside the masthead's buttons" with Luck = Seeded { by: 5 } {
  set_time_limit(120s)
  tab = start_with("Zoomies", has_touch: true)
  wait(10400ms)
  for (notes, name) in [
    ([83, 62, 48], "B♭ major with a ninth and no fifth, over C, plus a stray C♯ and B"),
    ([81, 63, 50], "B♭maj7(no5)/D + C♯ + E♭"),
  ] {
    tab.resize(1280, 800)
    for row, voice in voices { tap_rail(tab, voice, notes[row]) }
    expect tab.texts(css(".chord-name > *")).has(name)
    _ = expect_all_in_view(tab)
  }
}
