import test_tabs { css, role, wait }
import ../pitch { Note }
import ./support/helpers {
  all_but, debtors, go_by, is_named_truly, name_on_stage, note_at, notes_of, voices,
}
import ./support/setups { start, start_in_debt }

with test_tabs

test "the chord's name follows the notes on the stage, through clashes and sour notes" {
  tab = start("Zoomies")
  expect tab.texts(css(".chord-name > *")) == ["C", "C major"]
  for _ in 0..30 {
    wait(700ms)
    expect tab.texts(css(".chord-name strong")) == [name_on_stage(tab)] and is_named_truly(tab)
    expect tab.count(css(".chord-name.clashing")) == min(tab.count(css(".snag")), 1)
  }
}

test "settling a debt earns ten purrs for each different note, and a green paw print" {
  (tab, _) = start_in_debt()
  expect tab.is_visible("0 purrs") and tab.count(css("[data-verdict=pending]")) == 1
  tab.click(css(".pads .settles:not(.settles ~ *)"))
  tones = Set.of(notes_of(tab, all_but("")).map(note => note % 12)).size
  expect tab.is_visible("{tones}0 purrs") and tab.is_visible("Streak 1 · ×1")
  expect tab.is_visible(role(:img, "1 intentional and 0 sour, of 12 steps"))
  expect tab.count(css("[data-verdict=intentional]")) == 1
  expect tab.count(css("[data-verdict=ahead]")) == 11
}

test "the coach names the clash, and then the voice that went sour" {
  (tab, voice) = start_in_debt()
  apart = (note_at(tab, ".key.by-miso") - note_at(tab, ".pin.by-{voice}")).abs()
  expect tab.has_text(css(".coach"), "The {voice} clashes with Miso, {apart} semitone")
  wait(6100ms)
  expect tab.has_text(css(".coach"), "The {voice} went sour")
  expect tab.count(css("[data-verdict=sour]")) == 1
}

test "a sour voice comes back when it's moved, but its step stays sour" {
  tab = start("Lullaby")
  tab.press("x")
  tab.press("x")

  // The first step's time is up at 8.4 seconds, and the next lands at 8.8.
  wait(8600ms)
  expect notes_of(tab, ["cello"]).is_empty()
  tab.press("v")
  expect notes_of(tab, ["cello"]) == [60] and tab.count(css(".pin.by-cello .soured")) == 0
  expect tab.count(css("[data-verdict=sour]")) == 1 and tab.is_visible("0 purrs")
}

test "the coach points out a detour for a voice that's boxed in" {
  tab = start("Lullaby")
  for _ in 0..4 { tab.press("f") }
  expect tab.has_text(css(".coach"), "Boxed in! Move the horn") and note_at(tab, ".detour") == 74
  tab.press("s")
  expect tab.has_text(css(".coach"), "The horn clashes with the clarinet, 2 semitones away.")
  expect tab.count(css(".detour")) == 0 and note_at(tab, ".way-out") == 72
}

test "the coach names the key that's coming, and the debt that's due first" {
  tab = start("Lullaby")
  wait(500ms)
  expect tab.has_text(
    css(".coach"),
    "Miso is about to land on {pitch.name(Note(note_at(tab, ".target")))}.",
  )
  tab.press("c")
  wait(500ms)
  tab.press("r")
  expect debtors(tab) == ["clarinet", "cello"] and tab.has_text(css(".coach"), "The cello clashes")
}

test "the kittens take a different stroll each time" {
  tab = start("Zoomies")
  var first_keys = Set<Int>()
  for _ in 0..8 {
    wait(200ms)
    first_keys.add(note_at(tab, ".target"))
    for label in ["Pause", "Leave this piece", "Play Zoomies"] { go_by(tab, label) }
  }

  expect first_keys.size > 1
}

test "the cello on B flat, under two Es, is a tritone" {
  tab = start("Lullaby")
  for key in ["a", "s", "z"] { tab.press(key) }
  expect notes_of(tab, voices) == [76, 64, 58]
  expect tab.texts(css(".chord-name > *")) == ["B♭ tritone", "B♭ tritone"]
}
