import test_tabs { css, open_tab, wait }
import ./helpers { note_at, start }

with test_tabs

test "the voices begin on C, E and G" {
  tab = start("Lullaby")
  expect tab.count(css(".key")) == 37
  expect tab.texts(css(".key.down")) == ["C", "G", "E"]
}

test "a kitten crouches, and lands on the key that it showed" {
  tab = start("Lullaby")
  wait(1s)
  expect tab.count(css(".cat.by-miso.is-crouching")) == 1 and tab.count(css(".key.by-miso")) == 0
  key = note_at(tab, ".target")
  wait(2s)
  expect note_at(tab, ".key.by-miso") == key and tab.count(css(".target")) == 0

  // The kitten is drawn over that key's string.
  expect tab.attribute(css(".cat.by-miso"), "transform")
    == "translate({114 + 27 * (key - 48)}.0 434.0) rotate(0.0 0 -45)"
}

test "the second kitten sleeps until it joins in" {
  tab = start("Zoomies")
  wait(8s)
  expect tab.count(css(".cat.by-pepper.is-asleep")) == 1
  wait(2500ms)
  expect tab.count(css(".key.by-pepper")) == 1 and tab.count(css(".key.by-miso")) == 1
}

test "nothing happens during a pause, and hiding the tab is one" {
  tab = start("Lullaby")
  wait(1s)
  tab.click("Pause")
  wait(10s)
  tab.click("Carry on")
  tab.hide()
  wait(10s)
  tab.show()
  wait(10s)
  expect tab.is_visible("Paused") and tab.count(css(".key.by-miso")) == 0
  tab.press("escape")
  wait(2s)
  expect tab.count(css(".key.by-miso")) == 1
}
