// The name of the chord that's sounding.
import test_tabs { css, open_tab, wait }
import ./support/helpers { is_named_truly, name_on_stage, notes_of, voices }
import ./support/setups { start }

with test_tabs

test "the chord's name follows the notes on the stage, through clashes and sour notes" {
  tab = start("Zoomies")
  expect tab.texts(css(".chord-name > *")) == ["C", "C major"]
  for _ in 0..30 {
    wait(700ms)
    expect tab.texts(css(".chord-name strong")) == [name_on_stage(tab)] and is_named_truly(tab)
    expect tab.count(css(".chord-name.clashing")) == min(tab.count(css(".snag")), 1)
  }
}

test "the cello on B flat, under two Es, is a tritone" {
  tab = start("Lullaby")
  for key in ["a", "s", "z"] { tab.press(key) }
  expect notes_of(tab, voices) == [76, 64, 58]
  expect tab.texts(css(".chord-name > *")) == ["B♭ tritone", "B♭ tritone"]
}

test "a link's tritones and semitones are named, and the chords near them keep their names" {
  for (letters, symbol, words) in [
    ("2we__", "E tritone", "E tritone"),
    ("_xm__", "Cmaj7(no3,5)", "C bare major seventh"),
    ("_nm__", "C♯maj7(no3,5)/C", "C♯ bare major seventh, over C"),
    ("ym___", "C unison", "C in unison"),
    ("5nm__", "C5 + C♯", "C open fifth, plus a stray C♯"),
    ("ytn__", "C5/C♯", "C open fifth, over C♯"),
  ] {
    tab = open_tab("/#duet={letters}")
    expect tab.texts(css(".chord-name > *")) == [symbol, words]
    expect tab.texts(css("#chords strong")) == [symbol]
  }
}
