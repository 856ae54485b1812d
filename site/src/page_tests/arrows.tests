// The arrow buttons and their keys.
import test_tabs { css }
import ./support/helpers { debtors, note_at, notes_of, voices, ways_out }
import ./support/setups { start, start_in_debt }

with test_tabs

test "each key moves its own voice by its own step" {
  tab = start("Lullaby")
  for row, letters in ["qwer", "asdf", "zxcv"] {
    for column, size in [-2, -1, 1, 2] {
      var expected = notes_of(tab, voices)
      expected[row] += size
      tab.press(letters[column..column + 1])
      expect notes_of(tab, voices) == expected
    }
  }
}

test "the green buttons are the green spots, and one of them settles the debt" {
  (tab, voice) = start_in_debt()
  from = note_at(tab, ".pin.by-{voice}")
  ways = ways_out(tab, voice)
  arrows = ways.map(to => (if to < from { "‹" } else { "›" }).repeat((to - from).abs()))
  expect tab.texts(css(".pads .settles b")) == arrows
  tab.click(css(".pads .settles b", text: arrows[0]))
  expect debtors(tab).is_empty() and notes_of(tab, [voice]) == [ways[0]]
}

test "a voice can't step off its rail" {
  tab = start("Lullaby")
  for _ in 0..3 { tab.click("Cello up 2") }
  tab.click("Cello up 1")
  expect tab.is_disabled("Cello up 2") and tab.is_enabled("Cello up 1")
  tab.press("v")
  expect notes_of(tab, ["cello"]) == [67]
}

test "a held key takes one step, and keys do nothing in a pause" {
  tab = start("Lullaby")
  tab.key_down("x")
  tab.key_repeat("x")
  tab.key_up("x")
  tab.press("escape")
  expect tab.is_visible("Paused")
  tab.press("x")
  expect notes_of(tab, ["cello"]) == [59]
}

test "no other key moves a voice, and nor does a browser's shortcut" {
  tab = start("Lullaby")
  for key in ["t", "g", "b", "1", "left", "right", "up", "ctrl+s", "ctrl+c", "alt+d", "meta+z"] {
    tab.press(key)
    expect notes_of(tab, voices) == [76, 67, 60]
  }
}

test "each button moves its own voice by its own step" {
  tab = start("Lullaby")
  for row, title in ["Clarinet", "Horn", "Cello"] {
    for (label, size) in [("down 2", -2), ("down 1", -1), ("up 1", 1), ("up 2", 2)] {
      var expected = notes_of(tab, voices)
      expected[row] += size
      tab.click("{title} {label}")
      expect notes_of(tab, voices) == expected
    }
  }
}
