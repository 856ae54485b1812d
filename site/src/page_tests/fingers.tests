// Fingers on the arrows and Oops.
import test_tabs { BrowserTab, css, wait }
import ./support/boxes { box_of, four_sizes, middle }
import ./support/helpers { notes_of, rail_of, voices, x_of }
import ./support/setups { start }

with test_tabs

fn land(tab: BrowserTab, button: Str, finger: Int) {
  (x, y) = middle(tab.bounding_box(button))

  // A step refuses a button that's off as its target, but a finger can still land there.
  tab.finger_down(css("html"), x, y, finger: finger)
}

fn land_on_cello_rail(tab: BrowserTab, note: Int, finger: Int) {
  tab.finger_down(css(".stage"), x_of(note), rail_of("cello"), finger: finger)
}

test "two thumbs press two arrows, and Oops takes back the one that lifted last" {
  set_time_limit(120s)
  tab = start("Lullaby", has_touch: true)
  land(tab, "Cello down 2", 1)
  land(tab, "Clarinet up 1", 2)
  for finger in [1, 2] { tab.finger_up(finger: finger) }
  expect notes_of(tab, voices) == [77, 67, 58]
  tab.tap("Oops")
  expect notes_of(tab, voices) == [76, 67, 58]
}

test "a lone finger takes one step, however long it stays" {
  set_time_limit(120s)
  tab = start("Lullaby", has_touch: true)
  land(tab, "Cello down 2", 1)
  wait(each(0ms, 1200ms))
  tab.finger_up()
  wait(400ms)
  expect notes_of(tab, voices) == [76, 67, 58]
}

test "a tap on an arrow takes its voice's pin out of the other hand" {
  set_time_limit(120s)
  tab = start("Lullaby", has_touch: true)
  land_on_cello_rail(tab, 52, 1)
  land(tab, "Cello down 2", 2)
  for finger in [2, 1] { tab.finger_up(finger: finger) }
  expect notes_of(tab, voices) == [76, 67, 58]
}

test "a thumb that came to rest on Oops while it was off doesn't press it" {
  set_time_limit(120s)
  tab = start("Lullaby", has_touch: true)
  land(tab, "Oops", 1)
  land_on_cello_rail(tab, 52, 2)
  for finger in [2, 1] { tab.finger_up(finger: finger) }
  expect notes_of(tab, voices) == [76, 67, 52] and tab.is_enabled("Oops")
}

test "a finger that slides off an arrow moves nothing" {
  set_time_limit(120s)
  tab = start("Lullaby", has_touch: true)
  land(tab, "Cello down 2", 1)
  tab.finger_move(each("Cello down 1", css(".coach")), 20.0, 10.0)
  tab.finger_up()
  expect notes_of(tab, voices) == [76, 67, 60]
}

// Once a browser has taken a finger for a scroll, it tells the page of no others.
test "a tap counts while another thumb is sliding about, wherever that began" {
  set_time_limit(120s)
  (width, height) = four_sizes[each(0..4)]
  tab = start("Lullaby", has_touch: true)
  tab.resize(width, height)
  starts = [".coach", ".chord-name strong", ".voice.by-horn > svg"].map(
    selector => middle(box_of(tab, selector))
  )
  for i, (x, y) in starts + [(2.0, 200.0), (2.0, F64(height) - 2.0)] {
    tab.finger_down(css("html"), x, y, finger: 1)
    tab.finger_move(css("html"), x + 40.0, (y - 80.0).abs(), finger: 1)
    land(tab, "Cello down 1", 2)
    for finger in [2, 1] { tab.finger_up(finger: finger) }
    expect notes_of(tab, voices) == [76, 67, 59 - i]
  }
}
