import test_tabs { BrowserTab, css, open_tab, wait }
import ./support/boxes {
  box_of, boxes_of, expect_apart, expect_between_sides, expect_clear_of, resize_to, screens,
}
import ./support/setups { start }

with test_tabs

fn expect_readouts_clear(tab: BrowserTab) {
  for size in screens {
    window = resize_to(tab, size)
    boxes = boxes_of(tab, ".masthead, div.trail, .chord-name > *, .purrs, .review, .total, .stage")
    expect_between_sides(window, boxes)
    expect_apart(boxes)
    expect_clear_of(box_of(tab, ".chord-name"), boxes_of(tab, ".stage"))
  }
}

test "nothing above the stage overlaps or is cut off, through a whole piece and its review" {
  set_time_limit(120s)
  tab = start("Zoomies", frame_rate: 4)
  for key in "sqcdwxfe".chars {
    tab.press("{key}")
    expect_readouts_clear(tab)
    wait(11s)
  }

  expect tab.count(css(".review")) == 1
  expect_readouts_clear(tab)
}

test "a chord with a very long name fits too" {
  tab = open_tab("/#duet=utksv")
  expect tab.texts(css(".chord-name span"))[0].char_count() >= 60
  expect_readouts_clear(tab)
}
