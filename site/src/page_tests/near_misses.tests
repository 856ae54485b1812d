// Presses that fall just below a sun or a moon.
import test_tabs { BrowserTab, css }
import ../luck { Luck }
import ./support/boxes { box_of, middle }
import ./support/helpers { notes_of, press_keys, voices }
import ./support/setups { wishing, wishing_luck }

with test_tabs, Luck = wishing_luck

fn tap_at(tab: BrowserTab, x: F64, y: F64) {
  tab.finger_down(css("html"), x, y)
  tab.finger_up()
}

test "a tap just below a sun takes its step, and one further down is still the horn's" {
  set_time_limit(120s)
  (width, height) = each((390, 800), (667, 375))
  tab = wishing(has_touch: true)
  press_keys(tab, "qa")
  tab.resize(width, height)
  expect notes_of(tab, voices) == [74, 65, 60]
  (x, y) = middle(box_of(tab, ".sign.by-clarinet[data-note='72'] .disc"))
  (_, rail) = middle(box_of(tab, ".by-horn .sounding circle"))
  (over_71, _) = middle(box_of(tab, ".peg:nth-of-type(24)"))
  (at, notes) = each(
    ((x, y + 7.0), [72, 65, 60]),
    ((x, y + 15.0), [72, 65, 60]),
    ((x, y + 17.0), [74, 72, 60]),
    ((over_71, rail), [74, 71, 60]),
  )
  tap_at(tab, at.0, at.1)
  expect notes_of(tab, voices) == notes
}
