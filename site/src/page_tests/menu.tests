// The first screen.
import test_tabs { css, open_tab, wait }
import ./support/helpers { all_but, notes_of }

with test_tabs

test "the rehearsal acts out each instruction in turn, and leaves no trace on a real piece" {
  tab = open_tab("/")
  tab.set_frame_rate(10)
  wait(1s)
  expect tab.has_text(css(".current"), "crouches") and tab.count(css(".is-crouching")) == 1
  wait(2s)
  expect tab.has_text(css(".current"), "clashes") and tab.count(css(".timer")) == 1
  wait(1500ms)
  expect tab.has_text(css(".current"), "Drag") and tab.has_text(css(".forecast"), "Settles it")
  wait(1s)
  expect tab.count(css(".timer")) == 0

  tab.click("Mute")
  tab.click("Play Promenade")
  expect notes_of(tab, all_but("")) == [76, 67, 60] and tab.count(css("[data-verdict=ahead]")) == 18
}

test "each piece says how long it is" {
  expect open_tab("/").texts(css(".record > *"))
    == ["12 steps", "79 seconds", "18 steps", "81 seconds", "28 steps", "79 seconds"]
}
