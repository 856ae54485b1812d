import test_tabs { css, open_tab, wait }
import ./luck { Luck }
import ./page_tests/support/helpers {
  all_but, debtors, go_by, is_clash, note_at, notes_of, voices, ways_out, x_of,
}
import ./page_tests/support/setups { Seeded, start, start_in_debt }

with test_tabs

test "the voices begin on C, E and G" {
  tab = start("Lullaby")
  expect tab.count(css(".key")) == 37
  expect tab.texts(css(".key-name")) == ["C", "G", "E"]
}

test "a kitten crouches, and lands on the key that it showed" {
  tab = start("Lullaby")
  wait(1s)
  expect tab.count(css(".cat.by-miso.is-crouching")) == 1 and tab.count(css(".key.by-miso")) == 0
  key = note_at(tab, ".target")
  wait(2s)
  expect note_at(tab, ".key.by-miso") == key and tab.count(css(".target")) == 0

  // The kitten is drawn over that key's string.
  expect tab.attribute(css(".cat.by-miso"), "transform")
    == "translate({x_of(key).to_fixed(1)} 434.0) rotate(0.0 0 -45)"
}

test "the second kitten sleeps until it joins in" {
  tab = start("Zoomies")
  wait(8s)
  expect tab.count(css(".cat.by-pepper.is-asleep")) == 1
  wait(2500ms)
  expect tab.count(css(".key.by-pepper")) == 1 and tab.count(css(".key.by-miso")) == 1
}

test "nothing happens during a pause, and hiding the tab is one" {
  tab = start("Lullaby")
  wait(1s)
  tab.click("Pause")
  wait(10s)
  tab.click("Carry on")
  tab.hide()
  wait(10s)
  tab.show()
  wait(10s)
  expect tab.is_visible("Paused") and tab.count(css(".key.by-miso")) == 0
  tab.press("escape")
  wait(2s)
  expect tab.count(css(".key.by-miso")) == 1
}

test "the voices that are warned are the ones that clash, and each clash shows its distance" {
  tab = start("Zoomies")
  wait(1s)
  key = note_at(tab, ".target")
  clashing = voices.filter(voice => is_clash(key, note_at(tab, ".pin.by-{voice}")))
  expect voices.filter(voice => tab.count(css(".pin.by-{voice} .threat")) == 1) == clashing
  wait(1s)
  expect not clashing.is_empty() and debtors(tab) == clashing
  expect tab.texts(css(".snag")) == notes_of(tab, clashing).map(note => "{(note - key).abs()}")
}

// With this seed, Miso lands on 71 and then on 62.
test "a voice that owes is warned of a hop that would give it another debt"
    with Luck = Seeded { by: 8773 } {
  tab = start("Zoomies")
  wait(2s)
  expect note_at(tab, ".key.by-miso") == 71 and tab.count(css(".threat")) == 0
  wait(1s)
  expect note_at(tab, ".target") == 62 and debtors(tab) == ["cello"]
  expect tab.texts(css(".pin.by-cello :is(.timer, .threat)")) == ["2", "!"]
  expect tab.count(css(".threat")) == 1
}

test "the green spots are the small steps that fit everyone" {
  (tab, voice) = start_in_debt()
  from = note_at(tab, ".pin.by-{voice}")
  others = notes_of(tab, all_but(voice))
  fitting =
    [from - 2, from - 1, from + 1, from + 2].filter(to => not others.any(x => is_clash(to, x)))
  expect ways_out(tab, voice) == fitting and tab.count(css(".way-out")) == fitting.size
}

test "a debt counts down, and then sours and silences its voice" {
  (tab, voice) = start_in_debt()
  expect tab.texts(css(".timer")) == ["6"]
  wait(4500ms)
  expect tab.texts(css(".timer")) == ["2"]
  dashes = tab.attribute(css(".timer .left"), "stroke-dasharray") else ""
  expect 22.0 < (dashes.cut(' ').0.to_float() else 0.0) < 28.0
  wait(1600ms)
  expect tab.texts(css(".pin.by-{voice}")) == ["sour"] and notes_of(tab, [voice]).is_empty()
  expect tab.count(css(".snag")) == 0
}

test "the help pauses the piece, and marks the distances that clash" {
  tab = start("Lullaby")
  tab.click("How it works")
  expect tab.texts(css(".ruler .harsh")).map(it => it.cut(' ').0.to_int() else 0)
    == [1, 2, 6, 11, 13, 18, 23, 25, 30, 35]
  wait(10s)
  tab.click("Got it")
  expect tab.is_visible("Paused") and tab.count(css(".key.by-miso")) == 0
}

test "nothing that a person does at random breaks the page" {
  set_time_limit(120s)
  open_tab("/").run_random_steps(60)
}
