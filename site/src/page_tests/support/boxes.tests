// Checks of where things are in the window. A test that uses them runs in Chromium.
import test_tabs { BoundingBox, BrowserTab, css }

pub const screens: List<(Int, Int)> = [
  (360, 720), (390, 800), (568, 320), (667, 375), (768, 1024), (960, 800), (1280, 600), (1280, 800),
]

// At these, nothing has to be scrolled to.
pub const four_sizes: List<(Int, Int)> = [(1280, 800), (390, 800), (667, 375), (844, 390)]

// It gives the window's own box.
pub fn resize_to(tab: BrowserTab, size: (Int, Int)) -> BoundingBox {
  tab.resize(size.0, size.1)
  BoundingBox { x: 0.0, y: 0.0, width: F64(size.0), height: F64(size.1) }
}

// The test fails if nothing that matches can be seen.
pub fn boxes_of(tab: BrowserTab, selector: Str) -> List<BoundingBox> {
  tab.bounding_boxes(css(selector))
}

pub fn box_of(tab: BrowserTab, selector: Str) -> BoundingBox { tab.bounding_box(css(selector)) }

pub fn middle(box: BoundingBox) -> (F64, F64) {
  (box.x + box.width / 2.0, box.y + box.height / 2.0)
}

pub fn holds(outer: BoundingBox, inner: BoundingBox) -> Bool {
  outer.x <= inner.x
    and inner.x + inner.width <= outer.x + outer.width
    and outer.y <= inner.y
    and inner.y + inner.height <= outer.y + outer.height
}

// This is for a page that may scroll up and down.
pub fn expect_between_sides(window: BoundingBox, boxes: [BoundingBox]) {
  for box in boxes {
    expect window.x <= box.x and box.x + box.width <= window.x + window.width
  }
}

pub fn expect_clear_of(box: BoundingBox, others: [BoundingBox]) {
  for other in others { expect not other.overlaps(box) }
}

pub fn expect_apart(boxes: [BoundingBox]) {
  for i, box in boxes { expect_clear_of(box, boxes[..i]) }
}

// Each of them can be seen whole, without scrolling.
pub fn expect_in_view(window: BoundingBox, boxes: [BoundingBox]) {
  for box in boxes { expect holds(window, box) }
  expect_apart(boxes)
}
