import ./name_reader { range, read_intervals, read_symbol, read_words, word_marks }
import ./pitch

fn symbol_of(notes: [Note]) -> Text { of(notes)?.symbol() else "silence" }

fn words_of(notes: [Note]) -> Text { of(notes)?.words() else "silence" }

test "familiar chords get their familiar names" {
  expect symbol_of([60, 64, 67]) == "C" and words_of([60, 64, 67]) == "C major"
  expect symbol_of([76, 60, 57, 69]) == "Am" and words_of([76, 60, 57]) == "A minor"
  expect symbol_of([55, 59, 62, 65]) == "G7"
  expect symbol_of([58, 65]) == "B♭5"
  expect symbol_of([60, 72]) == "C unison"
  expect symbol_of([]) == "silence"
}

test "the lowest note chooses between names, or is written after a slash" {
  expect symbol_of([60, 64, 67, 69]) == "C6" and symbol_of([60, 64, 67, 57]) == "Am7"
  expect symbol_of([60, 65, 67]) == "Csus4" and symbol_of([60, 53, 67]) == "Fsus2"
  expect symbol_of([60, 52, 67]) == "C/E" and words_of([60, 52, 67]) == "C major, over E"
  expect symbol_of([60, 64, 55]) == "C/G" and words_of([60, 64, 55]) == "C major, over G"
}

test "notes that are in no chord are named as strays" {
  expect symbol_of([60, 64, 67, 78]) == "C + F♯"
  expect words_of([60, 64, 67, 78, 73]) == "C major, plus a stray C♯ and F♯"
}

test "just two tones that clash aren't a unison" {
  expect symbol_of([76, 64, 58]) == "B♭ tritone" and words_of([76, 64, 58]) == "B♭ tritone"
  expect symbol_of([76, 70, 52]) == "E tritone"
  expect symbol_of([71, 60]) == "Cmaj7(no3,5)" and words_of([71, 60]) == "C bare major seventh"
  expect symbol_of([61, 60]) == "C♯maj7(no3,5)/C"
  expect words_of([61, 60]) == "C♯ bare major seventh, over C"
}

// Every set of from one to five tones.
fn playable_sets() -> List<List<Int>> {
  range(4096)
    .map(bits => range(12).filter(tone => (bits >> tone) & 1 == 1))
    .filter(tones => 1 <= tones.size <= 5)
}

fn voiced(tones: [Int], bass: Int) -> List<Note> {
  tones.map(tone => Note(if tone == bass { 48 + tone } else { 60 + tone }))
}

test "every name that can be played reads back as exactly its notes" {
  set_time_limit(120s)
  for tones in playable_sets() {
    for bass in tones {
      chord = of(voiced(tones, bass)) else panic("these notes aren't silence")
      expect read_symbol(chord.symbol()) == (bass, tones)
      expect read_words(chord.words()) == (bass, tones)
    }
  }
}

// The order of the notes can change which of two equally good names is chosen, so the test above
// doesn't meet every shape.
test "every shape reads back as its notes, over any bass and with a stray" {
  set_time_limit(120s)
  for quality in Quality.all {
    for root in all_tones {
      for bass in all_tones {
        // The roots and basses take the stray through all twelve tones.
        chord = Chord { shape: Shape { root, quality }, bass, strays: [(root + bass) % 12] }
        tones = range(12).filter(tone => chord.has(Tone(tone)))
        expect read_symbol(chord.symbol()) == (bass, tones)
        expect read_words(chord.words()) == (bass, tones)
      }
    }
  }
}

test "notes that don't clash always make a whole chord, with no strays" {
  for tones in playable_sets() {
    if tones.any(a => tones.any(b => pitch.is_harsh((a - b).abs() + 12))) { continue }
    for bass in tones {
      chord = of(voiced(tones, bass)) else panic("these notes aren't silence")
      expect chord.shape.quality.intervals.size == tones.size
    }
  }
}

test "a tritone or a bare major seventh is just its two tones, and those have no other name" {
  set_time_limit(120s)
  for tones in playable_sets() {
    apart = if tones is [low, high] { high - low } else { 0 }
    for bass in tones {
      chord = of(voiced(tones, bass)) else panic("these notes aren't silence")
      expect (chord.shape.quality == :tritone) == (apart == 6)
      expect (chord.shape.quality == :bare_major7) == (apart is 1 | 11)
      if apart == 6 { expect chord.shape.root == bass }
    }
  }
}

test "the words for each kind of chord mean its notes too" {
  for quality in Quality.all {
    expect read_intervals(quality.words, word_marks).sorted() == quality.intervals
  }
}
