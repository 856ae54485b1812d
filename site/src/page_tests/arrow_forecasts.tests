// The forecast of an arrow that the keyboard is on has to be readable, and hide nothing.
import test_tabs { BoundingBox, BrowserTab, becomes_true, css }
import ../luck { Luck }
import ./support/boxes { box_of, boxes_of, expect_clear_of, four_sizes, holds, resize_to }
import ./support/helpers { rail_of, tap_rails, x_of }
import ./support/setups { long_name_luck, ready_for_long_names, start }

with test_tabs

fn expect_forecast_clear(tab: BrowserTab, window: BoundingBox) {
  forecast = box_of(tab, ".outlook")
  expect holds(window, forecast) and not tab.overflows_horizontally(css(".outlook"))
  expect_clear_of(forecast, boxes_of(tab, ".coach, button, .pin, .key-name, .toast"))
}

test "each arrow's forecast can be read whole, and so can the coach" {
  set_time_limit(120s)
  tab = start("Lullaby", frame_rate: 5)
  window = resize_to(tab, four_sizes[each(0..4)])
  tab.focus("Mute")
  for _ in 0..12 {
    tab.press("tab")
    expect_forecast_clear(tab, window)
  }

  tab.click("Horn up 2")
  tab.press("a")
  expect becomes_true(3s, () => tab.count(css(".key.by-miso")) == 1)
  expect_forecast_clear(tab, window)
}

// What slides along a rail or the keyboard could be anywhere in its row, so the whole row has to be
// clear.
fn expect_nothing_hidden(tab: BrowserTab) {
  for size in four_sizes {
    window = resize_to(tab, size)
    expect_forecast_clear(tab, window)
    row = BoundingBox { ..box_of(tab, ".outlook"), x: 0.0, width: window.width }
    others = boxes_of(tab, ".pin, .way-out, .sign, .key, .key-name, .wish, .above-stage")
    expect_clear_of(row, others)
  }
}

// The cello is put a step from the chord with the longest symbol.
test "no arrow's forecast hides anything, wherever the voices and the kittens are"
    with Luck = long_name_luck {
  set_time_limit(120s)
  tab = ready_for_long_names(has_touch: each(false, true))
  tap_rails(tab, [81, 63, 52])
  tab.visit("/#duet=a")
  expect tab.count(css(".timer")) == 3 and tab.count(css(".toast")) == 1
  tab.focus("Mute")
  var said = List<Text>()
  for _ in 0..12 {
    tab.press("tab")
    said += tab.texts(css(".outlook"))
    expect_nothing_hidden(tab)
  }

  expect said[0] == "D · Clashes · Sounds B♭maj7(no5)/D + C♯ + E♭"

  // It stays put while its button is held down.
  tab.key_down("space")
  expect_nothing_hidden(tab)

  // A pin that's held has a forecast of its own, which the arrow's mustn't hide.
  tab.resize(1280, 800)
  tab.finger_down(css(".stage"), x_of(66), rail_of("cello"))
  expect tab.texts(css(".forecast, .outlook")).size == 1 and tab.is_visible(css(".forecast"))
}
