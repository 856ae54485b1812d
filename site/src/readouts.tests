import test_tabs { css }
import ./helpers { start }

with test_tabs

test "on a phone that's on its side, the chord's name is above the stage" {
  tab = start("Zoomies")
  tab.resize(667, 375)
  tab.press("s")
  expect not tab.bounding_box(css(".chord-name")).overlaps(tab.bounding_box(css(".stage")))
}
