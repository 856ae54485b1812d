// A screen can change under a hand that's already on its way down.
import test_tabs { BoundingBox, BrowserTab, becomes_true, css, open_tab, role, wait }
import ./support/boxes { middle }
import ./support/helpers { notes_of, voices }
import ./support/setups { start }

with test_tabs

// Clicks whatever is now where `box` was.
fn click_in(tab: BrowserTab, box: BoundingBox) {
  front = css(if tab.count(css("dialog")) > 0 { "dialog" } else { "html" })
  corner = tab.bounding_box(front)
  (x, y) = middle(box)
  tab.point_at(front, x - corner.x, y - corner.y)
  tab.pointer_down()
  tab.pointer_up()
}

fn wait_for_the_end(tab: BrowserTab) {
  wait(79s)
  expect becomes_true(2s, () => tab.count(css("#chords")) == 1)
}

test "on a phone, a tap for the cello that comes just after the end leaves the duet" {
  set_time_limit(120s)
  tab = start("Lullaby", frame_rate: 4)
  tab.resize(390, 760)
  pad = tab.bounding_box("Cello up 1")
  wait_for_the_end(tab)
  click_in(tab, pad)
  expect tab.count(css("#chords")) == 1
}

// This doesn't depend on where a screen's size puts the buttons.
test "no button can throw a duet away in the moment after its piece ends" {
  set_time_limit(120s)
  tab = start("Lullaby", frame_rate: 4)
  for _ in 0..2 {
    wait_for_the_end(tab)
    chords = tab.texts(css("#chords li"))
    for _ in 0..2 {
      for label in tab.texts(css("button:not([disabled], #chords *, .masthead *, .toast *)")) {
        tab.click(label)
        expect tab.texts(css("#chords li")) == chords
      }

      wait(600ms)
    }

    tab.click("Play Lullaby again")
  }
}

test "a double click on a piece starts it, and moves no voice" {
  tab = open_tab("/")
  tab.click("Mute")
  button = tab.bounding_box("Play Promenade")
  for _ in 0..2 { click_in(tab, button) }
  expect notes_of(tab, voices) == [76, 67, 60]
}

test "a click that changes the screen does nothing more if it's doubled" {
  set_time_limit(120s)
  (width, height) = each((1280, 800), (390, 760), (844, 390))
  tab = start("Lullaby", frame_rate: 4)
  tab.resize(width, height)
  for label in [
    "Pause", "Carry on", "Pause", "Leave this piece", "Play Lullaby", "Pause", "Leave this piece",
    "Play Zoomies",
  ] {
    button = tab.bounding_box(label)
    click_in(tab, button)
    shown = (tab.texts(css("button")), notes_of(tab, voices))
    expect not tab.is_visible(role(:button, label))
    wait(250ms)
    tab.pointer_down()
    tab.pointer_up()
    expect (tab.texts(css("button")), notes_of(tab, voices)) == shown
    wait(250ms)
  }
}

test "keys work at once on a new screen, and quick clicks do a third of a second later" {
  tab = open_tab("/")
  tab.click("Mute")
  tab.click("Play Promenade")
  tab.press("x")
  expect notes_of(tab, voices) == [76, 67, 59]
  wait(333ms)
  for _ in 0..2 { click_in(tab, tab.bounding_box("Horn down 1")) }
  expect notes_of(tab, voices) == [76, 65, 59]
}
