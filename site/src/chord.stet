// Names the chord that some notes make.
import ./pitch { Note, Tone, all_tones, tone_name, tone_of }

// `intervals` are in semitones above the root. Where two names suit equally well, the earlier one
// is used.
pub table Quality | suffix: Str   | words: Str                        | intervals: [Int] {
  major           | ""            | "major"                           | [0, 4, 7]
  minor           | "m"           | "minor"                           | [0, 3, 7]
  sus4            | "sus4"        | "suspended fourth"                | [0, 5, 7]
  sus2            | "sus2"        | "suspended second"                | [0, 2, 7]
  augmented       | "aug"         | "augmented"                       | [0, 4, 8]
  diminished      | "dim"         | "diminished"                      | [0, 3, 6]
  minor7          | "m7"          | "minor seventh"                   | [0, 3, 7, 10]
  sixth           | "6"           | "major sixth"                     | [0, 4, 7, 9]
  seventh         | "7"           | "dominant seventh"                | [0, 4, 7, 10]
  major7          | "maj7"        | "major seventh"                   | [0, 4, 7, 11]
  minor6          | "m6"          | "minor sixth"                     | [0, 3, 7, 9]
  half_diminished | "m7♭5"        | "half-diminished"                 | [0, 3, 6, 10]
  diminished7     | "dim7"        | "diminished seventh"              | [0, 3, 6, 9]
  seventh_sus4    | "7sus4"       | "seventh with a suspended fourth" | [0, 5, 7, 10]
  add9            | "add9"        | "major with a ninth"              | [0, 2, 4, 7]
  minor_add9      | "m(add9)"     | "minor with a ninth"              | [0, 2, 3, 7]
  minor_add11     | "m(add11)"    | "minor with an eleventh"          | [0, 3, 5, 7]
  six_nine        | "6add9"       | "major sixth with a ninth"        | [0, 2, 4, 7, 9]
  minor7_add11    | "m7(add11)"   | "minor seventh with an eleventh"  | [0, 3, 5, 7, 10]
  ninth_sus4      | "9sus4"       | "ninth with a suspended fourth"   | [0, 2, 5, 7, 10]
  ninth           | "9"           | "dominant ninth"                  | [0, 2, 4, 7, 10]
  major9          | "maj9"        | "major ninth"                     | [0, 2, 4, 7, 11]
  minor9          | "m9"          | "minor ninth"                     | [0, 2, 3, 7, 10]
  minor7_no5      | "m7(no5)"     | "minor seventh with no fifth"     | [0, 3, 10]
  seventh_no5     | "7(no5)"      | "dominant seventh with no fifth"  | [0, 4, 10]
  major7_no5      | "maj7(no5)"   | "major seventh with no fifth"     | [0, 4, 11]
  seventh_no3     | "7(no3)"      | "seventh with no third"           | [0, 7, 10]
  add9_no5        | "add9(no5)"   | "major with a ninth and no fifth" | [0, 2, 4]
  fifth           | "5"           | "open fifth"                      | [0, 7]
  major_no5       | "(no5)"       | "major with no fifth"             | [0, 4]
  minor_no5       | "m(no5)"      | "minor with no fifth"             | [0, 3]
  bare_seventh    | "7(no3,5)"    | "bare seventh"                    | [0, 10]
  bare_major7     | "maj7(no3,5)" | "bare major seventh"              | [0, 11]
  tritone         | " tritone"    | "tritone"                         | [0, 6]
  unison          | " unison"     | "in unison"                       | [0]
}

// A root and a quality, as in A minor.
pub data Shape { root: Tone, quality: Quality }

pub fn Shape.has(self, tone: Tone) -> Bool { @quality.intervals.has((tone + 12 - @root) % 12) }

// A kitten can play notes that belong to no chord. The name lists those as strays, so that it never
// leaves out a note that was played.
pub data Chord { shape: Shape, bass: Tone, strays: List<Tone> }

// Whether the chord's name says that `tone` is in it.
pub fn Chord.has(self, tone: Tone) -> Bool {
  @shape.has(tone) or tone == @bass or @strays.has(tone)
}

// There's no chord in silence.
pub fn of(notes: [Note]) -> Chord? {
  claim (result is none) == notes.is_empty()

  // The name has every note that was played, and no other.
  claim if result is some(chord) {
    every tone: Tone { chord.has(tone) == notes.any(note => note % 12 == tone) }
  }

  claim if result is some(chord) and notes.min() is some(lowest) { chord.bass == lowest % 12 }

  // A single tone, in any octaves, is a unison, and nothing else is.
  claim if result is some(chord) {
    (chord.shape.quality == :unison) == notes.all(note => note % 12 == chord.bass)
  }

  bass = tone_of(try notes.min())
  played = notes.map(tone_of)
  shape = fullest_shape(played, bass)
  strays = all_tones.filter(tone => played.has(tone) and tone != bass and not shape.has(tone))
  Chord { shape, bass, strays }
}

// The shape that accounts for the most of the tones, with the bass as its root if there's a choice.
fn fullest_shape(played: [Tone], bass: Tone) -> Shape {
  proved require played.has(bass)
  claim is_within(result, played)
  claim (result.quality == :unison) == played.all(tone => tone == bass)

  var best = Shape { root: bass, quality: :unison }
  for done, quality in Quality.all {
    invariant every tried in Quality.all[..done] {
      every root in played {
        is_no_better(Shape { root, quality: tried }, best, played, bass)
      }
    }

    for at, root in played {
      invariant every tried in played[..at] {
        is_no_better(Shape { root: tried, quality }, best, played, bass)
      }

      shape = Shape { root, quality }
      if merit(shape, bass) > merit(best, bass) and is_within(shape, played) { best = shape }
    }
  }

  if played.first_where(tone => tone != bass) is some(other) {
    proof any_two_make_a_shape(played, bass, other)
  }

  best
}

proof fn any_two_make_a_shape(played: [Tone], a: Tone, b: Tone) {
  require a != b and played.has(a) and played.has(b)
  claim any quality in Quality.all {
    quality.intervals.size == 2
      and (is_within(Shape { root: a, quality }, played)
        or is_within(Shape { root: b, quality }, played))
  }
}

spec fn is_no_better(shape: Shape, best: Shape, played: [Tone], bass: Tone) -> Bool {
  not is_within(shape, played) or merit(shape, bass) <= merit(best, bass)
}

fn is_within(shape: Shape, played: [Tone]) -> Bool {
  all_tones.all(tone => played.has(tone) or not shape.has(tone))
}

// A bare clash gives way to any other pair, and three tones always have one. So it only ever names
// just two.
fn merit(shape: Shape, bass: Tone) -> (Int, Bool, Bool) {
  (shape.quality.intervals.size, shape.quality is not :bare_major7 | :tritone, shape.root == bass)
}

// The short name, as in "Am7/C" or "C + F♯".
pub fn Chord.symbol(self) -> Text {
  var text = "{tone_name(@shape.root)}{@shape.quality.suffix}"
  if @bass != @shape.root { text.add("/{tone_name(@bass)}") }
  for stray in @strays { text.add(" + {tone_name(stray)}") }
  text
}

// The same in words, as in "A minor seventh, over C".
pub fn Chord.words(self) -> Text {
  claim result.starts_with("{tone_name(@shape.root)} {@shape.quality.words}")
  claim if @bass != @shape.root { result.contains(", over {tone_name(@bass)}") }

  // Nothing follows that could turn "C major" into "C major seventh", or "over C" into "over C♯".
  claim if @strays.is_empty() {
    result == "{tone_name(@shape.root)} {@shape.quality.words}"
      or result == "{tone_name(@shape.root)} {@shape.quality.words}, over {tone_name(@bass)}"
  }

  var text = "{tone_name(@shape.root)} {@shape.quality.words}"
  if @bass != @shape.root { text.add(", over {tone_name(@bass)}") }
  if not @strays.is_empty() {
    text.add(", plus a stray {@strays.map(tone_name).join(" and ")}")
  }

  text
}
