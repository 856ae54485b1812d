// All that a piece is played with has to be in view at once.
import test_tabs { BoundingBox, BrowserTab, css }
import ../luck { Luck }
import ./support/boxes { box_of, boxes_of, expect_in_view, four_sizes, holds, resize_to }
import ./support/helpers { tap_rail, tap_rails }
import ./support/setups { long_name_luck, longest_names, ready_for_long_names, start }

with test_tabs

const piece_parts = "button, div.trail, .chord-name > *, .purrs > *, .stage, .coach"

// It gives the places of the buttons, at each size in turn.
fn expect_piece_in_view(tab: BrowserTab) -> List<BoundingBox> {
  expect tab.count(css(".pads .voice button")) == 12 and tab.is_visible("Oops")
  four_sizes.flat_map(size => {
    window = resize_to(tab, size)
    expect holds(window, box_of(tab, "main"))
    expect_in_view(window, boxes_of(tab, piece_parts))
    expect boxes_of(tab, ".pads button").all(box => box.width >= 34.0 and box.height >= 44.0)
    boxes_of(tab, "button")
  })
}

test "the stage, the coach, the arrows and Oops are in view, and no button moves with Oops" {
  set_time_limit(120s)
  tab = start("Lullaby", has_touch: each(false, true))
  expect tab.is_disabled("Oops")
  places = expect_piece_in_view(tab)
  tab.press("z")
  expect tab.is_enabled("Oops") and expect_piece_in_view(tab) == places

  // This is the coach's longest sentence.
  tab.resize(1280, 800)
  for note in [78, 72] { tap_rail(tab, "clarinet", note) }
  tab.press("v")
  expect tab.has_text(css(".coach"), "The clash has gone, but the clarinet still owes")
  expect expect_piece_in_view(tab) == places
}

test "the longest chord names fit beside the masthead's buttons" with Luck = long_name_luck {
  set_time_limit(120s)
  tab = ready_for_long_names(has_touch: true)
  for name in longest_names {
    tab.resize(1280, 800)
    tap_rails(tab, name.notes)
    expect tab.texts(css(".chord-name > *")) == [name.symbol, name.words]
    _ = expect_piece_in_view(tab)
  }
}
