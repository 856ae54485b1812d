// What the coach says on the page. ../coach.tests has the cases that need chosen keys.
import test_tabs { BrowserTab, becomes_true, css, wait }
import ../pitch { Note }
import ./support/helpers { debtors, follow_signs, landings_in, note_at, settle_a_debt }
import ./support/setups { start, start_in_debt }

with test_tabs

test "the coach names the clash, and then the voice that went sour" {
  (tab, voice) = start_in_debt()
  apart = (note_at(tab, ".key.by-miso") - note_at(tab, ".pin.by-{voice}")).abs()
  expect tab.has_text(css(".coach"), "The {voice} clashes with Miso, {apart} semitone")
  wait(6100ms)
  expect tab.has_text(css(".coach"), "The {voice} went sour")
  expect tab.count(css("[data-verdict=sour]")) == 1
}

test "the coach points out a detour for a voice that's boxed in" {
  tab = start("Lullaby")
  for _ in 0..4 { tab.press("f") }
  expect tab.has_text(css(".coach"), "Boxed in! Move the horn") and note_at(tab, ".detour") == 74
  tab.press("s")
  expect tab.has_text(css(".coach"), "The horn clashes with the clarinet, 2 semitones away.")
  expect tab.count(css(".detour")) == 0 and note_at(tab, ".way-out") == 72
}

test "the coach names the key that's coming, and the debt that's due first" {
  tab = start("Lullaby")
  wait(500ms)
  expect tab.has_text(
    css(".coach"),
    "Miso is about to land on {pitch.name(Note(note_at(tab, ".target")))}.",
  )
  tab.press("c")
  wait(500ms)
  tab.press("r")
  expect debtors(tab) == ["clarinet", "cello"] and tab.has_text(css(".coach"), "The cello clashes")
}

// Settles each debt at once, until there have been this many `landings`.
fn play_to(tab: BrowserTab, landings: Int) {
  loop {
    if settle_a_debt(tab) { continue }
    if landings_in(tab) == landings { return }
    wait(200ms)
  }
}

test "the coach praises a saved landing, announces Pepper and asks for the last chord to be held" {
  set_time_limit(120s)
  tab = start("Lullaby", frame_rate: 5)
  play_to(tab, 1)
  while tab.count(css(".target")) == 0 {
    expect tab.texts(css(".coach")) == ["That sounded like it was on purpose."]
    wait(200ms)
  }

  play_to(tab, 4)
  expect becomes_true(5s, () => tab.count(css(".target")) == 1)
  expect tab.texts(css(".coach")) == ["Pepper has woken up, and wants to play too!"]

  play_to(tab, 12)
  follow_signs(tab, if tab.count(css(".sign .sun")) > 0 { "sun" } else { "moon" })
  expect becomes_true(3s, () => tab.count(css(".wish, .is-delighted")) == 0)
  expect tab.texts(css(".coach")) == ["Hold that last chord…"]
}
