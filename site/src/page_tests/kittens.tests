// How a piece opens, and how the kittens move about the keys.
import test_tabs { css, wait }
import ./support/helpers { go_by, note_at, x_of }
import ./support/setups { start }

with test_tabs

test "the voices begin on C, E and G" {
  tab = start("Lullaby")
  expect tab.count(css(".key")) == 37
  expect tab.texts(css(".key-name")) == ["C", "G", "E"]
}

test "a kitten crouches, and lands on the key that it showed" {
  tab = start("Lullaby")
  wait(1s)
  expect tab.count(css(".cat.by-miso.is-crouching")) == 1 and tab.count(css(".key.by-miso")) == 0
  key = note_at(tab, ".target")
  wait(2s)
  expect note_at(tab, ".key.by-miso") == key and tab.count(css(".target")) == 0

  // The kitten is drawn over that key's string.
  expect tab.attribute(css(".cat.by-miso"), "transform")
    == "translate({x_of(key).to_fixed(1)} 434.0) rotate(0.0 0 -45)"
}

test "the second kitten sleeps until it joins in" {
  tab = start("Zoomies")
  wait(8s)
  expect tab.count(css(".cat.by-pepper.is-asleep")) == 1
  wait(2500ms)
  expect tab.count(css(".key.by-pepper")) == 1 and tab.count(css(".key.by-miso")) == 1
}

test "the kittens take a different stroll each time" {
  tab = start("Zoomies")
  var first_keys = Set<Int>()
  for _ in 0..8 {
    wait(200ms)
    first_keys.add(note_at(tab, ".target"))
    for label in ["Pause", "Leave this piece", "Play Zoomies"] { go_by(tab, label) }
  }

  expect first_keys.size > 1
}
