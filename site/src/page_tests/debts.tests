// Clashes, the warnings of them, and the debts that they start.
import test_tabs { css, wait }
import ../luck { Luck }
import ./support/helpers { all_but, debtors, is_clash, note_at, notes_of, voices, ways_out }
import ./support/setups { Seeded, start, start_in_debt }

with test_tabs

test "the voices that are warned are the ones that clash, and each clash shows its distance" {
  tab = start("Zoomies")
  wait(1s)
  key = note_at(tab, ".target")
  clashing = voices.filter(voice => is_clash(key, note_at(tab, ".pin.by-{voice}")))
  expect voices.filter(voice => tab.count(css(".pin.by-{voice} .threat")) == 1) == clashing
  wait(1s)
  expect not clashing.is_empty() and debtors(tab) == clashing
  expect tab.texts(css(".snag")) == notes_of(tab, clashing).map(note => "{(note - key).abs()}")
}

// With this seed, Miso lands on 71 and then on 62.
test "a voice that owes is warned of a hop that would give it another debt"
    with Luck = Seeded { by: 8773 } {
  tab = start("Zoomies")
  wait(2s)
  expect note_at(tab, ".key.by-miso") == 71 and tab.count(css(".threat")) == 0
  wait(1s)
  expect note_at(tab, ".target") == 62 and debtors(tab) == ["cello"]
  expect tab.texts(css(".pin.by-cello :is(.timer, .threat)")) == ["2", "!"]
  expect tab.count(css(".threat")) == 1
}

test "the green spots are the small steps that fit everyone" {
  (tab, voice) = start_in_debt()
  from = note_at(tab, ".pin.by-{voice}")
  others = notes_of(tab, all_but(voice))
  fitting =
    [from - 2, from - 1, from + 1, from + 2].filter(to => not others.any(x => is_clash(to, x)))
  expect ways_out(tab, voice) == fitting and tab.count(css(".way-out")) == fitting.size
}

test "a debt counts down, and then sours and silences its voice" {
  (tab, voice) = start_in_debt()
  expect tab.texts(css(".timer")) == ["6"]
  wait(4500ms)
  expect tab.texts(css(".timer")) == ["2"]
  dashes = tab.attribute(css(".timer .left"), "stroke-dasharray") else ""
  expect 22.0 < (dashes.cut(' ').0.to_float() else 0.0) < 28.0
  wait(1600ms)
  expect tab.texts(css(".pin.by-{voice}")) == ["sour"] and notes_of(tab, [voice]).is_empty()
  expect tab.count(css(".snag")) == 0
}

test "a sour voice comes back when it's moved, but its landing stays sour" {
  tab = start("Lullaby")
  tab.press("x")
  tab.press("x")

  // The first landing's time is up at 8.4 seconds, and the next comes at 8.8.
  wait(8600ms)
  expect notes_of(tab, ["cello"]).is_empty()
  tab.press("v")
  expect notes_of(tab, ["cello"]) == [60] and tab.count(css(".pin.by-cello .soured")) == 0
  expect tab.count(css("[data-verdict=sour]")) == 1 and tab.is_visible("0 purrs")
}
