// The forecast of an arrow that the keyboard is on has to be readable, and hide nothing.
import test_tabs { BoundingBox, BrowserTab, becomes_true, css }
import ../luck { Luck }
import ./support/helpers { four_sizes, holds, rail_of, tap_rails, x_of }
import ./support/setups { long_name_luck, ready_for_long_names, start }

with test_tabs

fn expect_forecast_clear(tab: BrowserTab, width: Int, height: Int) {
  forecast = tab.bounding_box(css(".outlook"))
  expect holds(BoundingBox { x: 0.0, y: 0.0, width: F64(width), height: F64(height) }, forecast)
  expect not tab.overflows_horizontally(css(".outlook"))
  expect not tab.bounding_boxes(css(".coach, button, .pin, .key-name, .toast"))
    .any(box => box.overlaps(forecast))
}

test "each arrow's forecast can be read whole, and so can the coach" {
  set_time_limit(120s)
  (width, height) = four_sizes[each(0..4)]
  tab = start("Lullaby", frame_rate: 5)
  tab.resize(width, height)
  tab.focus("Mute")
  for _ in 0..12 {
    tab.press("tab")
    expect_forecast_clear(tab, width, height)
  }

  tab.click("Horn up 2")
  tab.press("a")
  expect becomes_true(3s, () => tab.count(css(".key.by-miso")) == 1)
  expect_forecast_clear(tab, width, height)
}

// What slides along a rail or the keyboard could be anywhere in its row, so the whole row has to be
// clear.
fn expect_nothing_hidden(tab: BrowserTab) {
  for (width, height) in four_sizes {
    tab.resize(width, height)
    expect_forecast_clear(tab, width, height)
    row = BoundingBox { ..tab.bounding_box(css(".outlook")), x: 0.0, width: F64(width) }
    others = ".pin, .way-out, .sign, .key, .key-name, .wish, .above-stage"
    expect not tab.bounding_boxes(css(others)).any(box => box.overlaps(row))
  }
}

// The cello is put a step from the chord with the longest symbol.
test "no arrow's forecast hides anything, wherever the voices and the kittens are"
    with Luck = long_name_luck {
  set_time_limit(120s)
  tab = ready_for_long_names(has_touch: each(false, true))
  tap_rails(tab, [81, 63, 52])
  tab.visit("/#duet=a")
  expect tab.count(css(".timer")) == 3 and tab.count(css(".toast")) == 1
  tab.focus("Mute")
  var said = List<Text>()
  for _ in 0..12 {
    tab.press("tab")
    said += tab.texts(css(".outlook"))
    expect_nothing_hidden(tab)
  }

  expect said[0] == "D · Clashes · Sounds B♭maj7(no5)/D + C♯ + E♭"

  // It stays put while its button is held down.
  tab.key_down("space")
  expect_nothing_hidden(tab)

  // A pin that's held has a forecast of its own, which the arrow's mustn't hide.
  tab.resize(1280, 800)
  tab.finger_down(css(".stage"), x_of(66), rail_of("cello"))
  expect tab.texts(css(".forecast, .outlook")).size == 1 and tab.is_visible(css(".forecast"))
}
