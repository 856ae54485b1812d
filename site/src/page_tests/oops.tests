// Taking a move back.
import test_tabs { BrowserTab, css, open_tab, wait }
import ../luck { Luck }
import ./support/helpers { carry, debtors, go_by, note_at, notes_of, voices }
import ./support/setups { start, wishing_luck }

with test_tabs, Luck = wishing_luck

fn drag(tab: BrowserTab, voice: Str, to: Int) {
  carry(tab, voice, to)
  tab.pointer_up()
}

fn expect_chord(tab: BrowserTab, notes: [Int], symbol: Str) {
  expect notes_of(tab, voices) == notes and tab.texts(css(".chord-name strong")) == [symbol]
  expect voices.map(voice => note_at(tab, ".pin.by-{voice}")) == notes
}

test "Oops is off at first, takes back a drag, and is then off again" {
  set_time_limit(120s)
  tab = start("Lullaby")
  expect tab.is_disabled("Oops")
  before = tab.screen()
  tab.press("backspace")
  expect tab.screen() == before

  drag(tab, "cello", 52)
  expect_chord(tab, [76, 67, 52], "Em(no5)")
  expect tab.is_enabled("Oops")
  tab.click("Oops")
  expect_chord(tab, [76, 67, 60], "C")
  expect tab.is_disabled("Oops")
  tab.press("backspace")
  expect_chord(tab, [76, 67, 60], "C")

  // The button had the focus as it went off, and the keys still have to work.
  tab.press("f")
  expect notes_of(tab, voices) == [76, 69, 60]
}

test "Backspace takes back the last move, and no move before it" {
  tab = start("Lullaby")
  for key in ["f", "e"] { tab.press(key) }
  expect_chord(tab, [77, 69, 60], "F/C")
  for _ in 0..2 {
    tab.press("backspace")
    expect_chord(tab, [76, 69, 60], "Am/C")
  }

  tab.press("s")
  expect notes_of(tab, voices) == [76, 68, 60]
  tab.press("backspace")
  expect notes_of(tab, voices) == [76, 69, 60]
}

test "Oops after a step into a clash settles its debt" {
  tab = start("Lullaby")
  tab.press("s")
  expect notes_of(tab, ["horn"]) == [66] and debtors(tab) == ["horn"]
  tab.click("Oops")
  expect_chord(tab, [76, 67, 60], "C")
  expect tab.count(css(".timer")) == 0
}

test "a pin that's put back where it was isn't the last move" {
  set_time_limit(120s)
  tab = start("Lullaby")
  drag(tab, "cello", 52)
  drag(tab, "horn", 67)
  tab.click("Oops")
  expect_chord(tab, [76, 67, 60], "C")
}

test "a landing turns Oops off, until the next move" {
  set_time_limit(120s)
  tab = start("Lullaby")
  wait(500ms)
  drag(tab, "cello", 52)
  wait(2100ms)
  expect note_at(tab, ".key.by-miso") == 72 and tab.is_visible("30 purrs")
  expect tab.is_disabled("Oops")
  tab.press("backspace")
  expect notes_of(tab, voices) == [76, 67, 52]
  tab.click("Horn up 2")
  tab.click("Oops")
  expect notes_of(tab, voices) == [76, 67, 52]
}

test "Oops waits out a pause, but doesn't outlast its piece" {
  set_time_limit(120s)
  tab = start("Lullaby")
  drag(tab, "cello", 52)
  go_by(tab, "Pause")
  tab.press("backspace")
  expect tab.is_visible("Paused") and notes_of(tab, voices) == [76, 67, 52]
  go_by(tab, "Carry on")
  tab.click("Oops")
  expect notes_of(tab, voices) == [76, 67, 60]

  drag(tab, "cello", 52)
  for button in ["Pause", "Leave this piece", "Play Lullaby"] { go_by(tab, button) }
  expect tab.is_disabled("Oops")
}

test "Oops takes its own voice's pin out of the hand, and no other" {
  set_time_limit(120s)
  (held, notes) = each(("cello", [76, 67, 60]), ("horn", [76, 64, 60]))
  tab = start("Lullaby")
  tab.press("z")
  carry(tab, held, 64)
  tab.press("backspace")
  tab.pointer_up()
  expect notes_of(tab, voices) == notes
}

test "while Oops is off, Backspace leaves a pin in the hand" {
  set_time_limit(120s)
  tab = start("Lullaby")
  for key in ["z", "backspace"] { tab.press(key) }
  carry(tab, "cello", 52)
  tab.press("backspace")
  tab.pointer_up()
  expect notes_of(tab, voices) == [76, 67, 52]
}

test "a Backspace that's held down, or is part of a browser's shortcut, takes back nothing more" {
  tab = start("Lullaby")
  tab.key_down("backspace")
  tab.press("f")
  tab.key_repeat("backspace")
  tab.key_up("backspace")
  for key in ["ctrl+backspace", "alt+backspace", "delete"] { tab.press(key) }
  expect notes_of(tab, voices) == [76, 69, 60] and tab.is_enabled("Oops")
}

test "the menu and playbacks have no Oops" {
  tab = open_tab(each("/", "/#duet=2tm__2tmi_"))
  expect tab.count(css(".stage")) == 1 and not tab.is_visible("Oops")
  expect start("Lullaby").is_visible("Oops")
}
