import test_tabs { BrowserTab, css, open_tab, wait }
import ./support/helpers { screens }
import ./support/setups { start }

with test_tabs

test "on a phone that's on its side, the chord's name is above the stage" {
  tab = start("Zoomies")
  tab.resize(667, 375)
  tab.press("s")
  expect not tab.bounding_box(css(".chord-name")).overlaps(tab.bounding_box(css(".stage")))
}

fn expect_readable_on_every_screen(tab: BrowserTab) {
  for (width, height) in screens {
    tab.resize(width, height)
    boxes = tab.bounding_boxes(
      css(".masthead, div.trail, .chord-name > *, .purrs, .review, .total, .stage")
    )
    for i, box in boxes {
      expect box.x >= 0.0 and box.x + box.width <= F64(width)
      expect not boxes[..i].any(other => other.overlaps(box))
    }
  }
}

test "nothing above the stage overlaps or is cut off, through a whole piece and its review" {
  set_time_limit(120s)
  tab = start("Zoomies", frame_rate: 4)
  for key in "sqcdwxfe".chars {
    tab.press("{key}")
    expect_readable_on_every_screen(tab)
    wait(11s)
  }

  expect tab.count(css(".review")) == 1
  expect_readable_on_every_screen(tab)
}

test "a chord with a very long name fits too" {
  tab = open_tab("/#duet=utksv")
  expect tab.texts(css(".chord-name span"))[0].char_count() >= 60
  expect_readable_on_every_screen(tab)
}
