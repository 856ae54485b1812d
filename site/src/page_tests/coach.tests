// What the coach says on the page. ../coach.tests has the cases that need chosen keys.
import test_tabs { css, wait }
import ../pitch { Note }
import ./support/helpers { debtors, note_at }
import ./support/setups { start, start_in_debt }

with test_tabs

test "the coach names the clash, and then the voice that went sour" {
  (tab, voice) = start_in_debt()
  apart = (note_at(tab, ".key.by-miso") - note_at(tab, ".pin.by-{voice}")).abs()
  expect tab.has_text(css(".coach"), "The {voice} clashes with Miso, {apart} semitone")
  wait(6100ms)
  expect tab.has_text(css(".coach"), "The {voice} went sour")
  expect tab.count(css("[data-verdict=sour]")) == 1
}

test "the coach points out a detour for a voice that's boxed in" {
  tab = start("Lullaby")
  for _ in 0..4 { tab.press("f") }
  expect tab.has_text(css(".coach"), "Boxed in! Move the horn") and note_at(tab, ".detour") == 74
  tab.press("s")
  expect tab.has_text(css(".coach"), "The horn clashes with the clarinet, 2 semitones away.")
  expect tab.count(css(".detour")) == 0 and note_at(tab, ".way-out") == 72
}

test "the coach names the key that's coming, and the debt that's due first" {
  tab = start("Lullaby")
  wait(500ms)
  expect tab.has_text(
    css(".coach"),
    "Miso is about to land on {pitch.name(Note(note_at(tab, ".target")))}.",
  )
  tab.press("c")
  wait(500ms)
  tab.press("r")
  expect debtors(tab) == ["clarinet", "cello"] and tab.has_text(css(".coach"), "The cello clashes")
}
