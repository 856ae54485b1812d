// Moving a pin with the mouse.
import test_tabs { css, wait }
import ./support/helpers {
  all_but, carry, debtors, is_clash, note_at, notes_of, rail_of, voices, ways_out, x_of,
}
import ./support/setups { start, start_in_debt }

with test_tabs

test "dragging a pin to a green spot settles its debt, once it's let go" {
  (tab, voice) = start_in_debt()
  before = notes_of(tab, [voice])
  to = ways_out(tab, voice)[0]
  carry(tab, voice, to)
  expect tab.has_text(css(".forecast"), "Settles it") and note_at(tab, ".pin.by-{voice}") == to
  expect notes_of(tab, [voice]) == before and debtors(tab) == [voice]
  tab.pointer_up()
  expect notes_of(tab, [voice]) == [to] and debtors(tab).is_empty()
}

test "a click on a green spot settles it too" {
  (tab, voice) = start_in_debt()
  to = ways_out(tab, voice)[0]
  tab.click(css(".way-out[data-note='{to}'] path"))
  expect notes_of(tab, [voice]) == [to] and debtors(tab).is_empty()
}

test "a long drag to a note that fits settles nothing, even by way of a green spot" {
  (tab, voice) = start_in_debt()
  from = note_at(tab, ".pin.by-{voice}")
  way = if ways_out(tab, voice)[0] > from { 1 } else { -1 }
  others = notes_of(tab, all_but(voice))
  var to = from + 3 * way
  while others.any(other => is_clash(to, other)) { to += way }
  carry(tab, voice, to)
  expect tab.has_text(css(".forecast"), "Too far")
  tab.pointer_up()
  expect notes_of(tab, [voice]) == [to] and debtors(tab) == [voice] and tab.count(css(".snag")) == 0
}

test "a drag past the end of a rail stops at the end, and one into a clash starts a debt" {
  tab = start("Lullaby")
  carry(tab, "cello", 80)
  expect tab.texts(css(".forecast")) == ["A♭ · Clashes · Sounds E(no5)/G"]
  tab.pointer_up()
  expect notes_of(tab, ["cello"]) == [68] and debtors(tab) == ["cello"]
  expect tab.texts(css(".snag")) == ["1"]
}

test "a pause in the middle of a drag puts the pin back" {
  tab = start("Lullaby")
  carry(tab, "cello", 55)
  tab.hide()
  tab.show()
  tab.press("escape")
  tab.pointer_up()
  expect note_at(tab, ".pin.by-cello") == 60 and notes_of(tab, ["cello"]) == [60]
}

test "a debt that sours in the hand isn't settled by letting go" {
  (tab, voice) = start_in_debt()
  carry(tab, voice, ways_out(tab, voice)[0])
  wait(6100ms)
  expect tab.texts(css(".pin.by-{voice}")) == ["sour"] and tab.has_text(css(".forecast"), "Fits")
}

test "a key that moves a held voice takes it out of the hand" {
  tab = start("Lullaby")
  carry(tab, "cello", 55)
  tab.press("x")
  tab.pointer_up()
  expect notes_of(tab, ["cello"]) == [59]
}

test "a pin that's put back where it was hasn't moved, so it owes nothing" {
  tab = start("Lullaby")
  for _ in 0..3 { tab.press("v") }
  carry(tab, "horn", 69)
  tab.point_at(css(".stage"), x_of(67) + 20.0, rail_of("horn") - 37.0)
  tab.pointer_up()
  expect notes_of(tab, ["cello", "horn"]) == [66, 67] and debtors(tab) == ["cello"]
}

test "hovering, scrolling, a right click and a tap beside the rails move nothing" {
  tab = start("Lullaby")
  for voice in voices {
    tab.point_at(css(".stage"), x_of(65), rail_of(voice))
    tab.right_click(css(".stage"))
    tab.scroll_by(css(".stage"), 100.0, 0.0)
    expect notes_of(tab, voices) == [76, 67, 60] and tab.count(css(".forecast")) == 0
  }

  // These are on the keyboard, past the end of the cello's rail and short of the clarinet's.
  for (note, y) in [(65, 480.0), (72, rail_of("cello")), (60, rail_of("clarinet"))] {
    tab.point_at(css(".stage"), x_of(note), y)
    tab.pointer_down()
    tab.pointer_up()
    expect notes_of(tab, voices) == [76, 67, 60]
  }
}

test "a pin that's carried off the stage is still held, and moves when it's let go" {
  tab = start("Lullaby")
  carry(tab, "cello", 57)
  tab.point_at(css(".stage"), x_of(57) + 20.0, -40.0)
  wait(1s)
  expect notes_of(tab, ["cello"]) == [60] and note_at(tab, ".pin.by-cello") == 57
  tab.pointer_up()
  expect notes_of(tab, ["cello"]) == [57]
}

test "a pin that's caught by its very edge stays on its note, and the forecast names where it's going" {
  tab = start("Lullaby")
  tab.point_at(css(".stage"), x_of(60) + 30.0, rail_of("cello") - 37.0)
  tab.pointer_down()
  expect tab.texts(css(".forecast")) == ["C · Fits · Sounds C"]
  tab.point_at(css(".stage"), x_of(57) + 30.0, rail_of("cello") - 37.0)
  expect tab.texts(css(".forecast")) == ["A · Fits · Sounds A7(no3)"]
}

// A browser's own menu can take the mouse in the middle of a drag, and then no release is sent.
test "a pin is put back when the browser takes the pointer away" {
  tab = start("Lullaby")
  carry(tab, "cello", 55)
  tab.fire_event(css(".playable"), "lostpointercapture")
  expect note_at(tab, ".pin.by-cello") == 60
}

test "however a drag is cut short, its pin goes back, and the next click moves only its own voice" {
  set_time_limit(120s)
  tab = start("Lullaby")
  carry(tab, each("cello", "clarinet"), 66)
  match each("lostpointercapture", "pointercancel", "pause") {
    "pause" => for _ in 0..2 { tab.press("escape") }
    name => tab.fire_event(css(".playable"), name)
  }

  tab.point_at(css(".stage"), x_of(69), rail_of("horn"))
  expect voices.map(voice => note_at(tab, ".pin.by-{voice}")) == [76, 67, 60]
  tab.pointer_up()
  tab.pointer_down()
  tab.pointer_up()
  expect notes_of(tab, voices) == [76, 69, 60]
}
