// The forecast of an arrow that the keyboard is on has to be readable, and hide nothing.
import test_tabs { BoundingBox, BrowserTab, becomes_true, css }
import ./helpers { four_sizes, holds, start_with }

with test_tabs

fn expect_forecast_clear(tab: BrowserTab, width: Int, height: Int) {
  forecast = tab.bounding_box(css(".outlook"))
  expect holds(BoundingBox { x: 0.0, y: 0.0, width: F64(width), height: F64(height) }, forecast)
  expect not tab.overflows_horizontally(css(".outlook"))
  expect not tab.bounding_boxes(css(".coach, button, .pin, .key-name"))
    .any(box => box.overlaps(forecast))
}

test "each arrow's forecast can be read whole, and so can the coach" {
  set_time_limit(120s)
  (width, height) = four_sizes[each(0..4)]
  tab = start_with("Lullaby", has_touch: false)
  tab.resize(width, height)
  tab.focus("Mute")
  for _ in 0..12 {
    tab.press("tab")
    expect_forecast_clear(tab, width, height)
  }

  tab.click("Horn up 2")
  tab.press("a")
  expect becomes_true(3s, () => tab.count(css(".key.by-miso")) == 1)
  expect_forecast_clear(tab, width, height)
}
