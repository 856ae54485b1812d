// The piano's keys, and which pairs of them clash.

pub const lowest = 48
pub const highest = 84

// A key, numbered in semitones as MIDI does it. Middle C is 60, and there are three octaves.
pub type Note = Int where lowest <= it <= highest

pub const keys: List<Note> = List.filled_by(highest - lowest + 1, i => Note(lowest + i))

// A note without its octave, from 0 for C to 11 for B.
pub type Tone = Int where 0 <= it < 12

pub const all_tones: List<Tone> = [0, 1, 2, 3, 4, 5, 6, 7, 8, 9, 10, 11]

pub fn tone_of(note: Note) -> Tone { note % 12 }

// A key has one name wherever it's shown, so that a beginner never meets the same key under two.
const tone_names: List<Text> = ["C", "C♯", "D", "E♭", "E", "F", "F♯", "G", "A♭", "A", "B♭", "B"]

pub fn tone_name(tone: Tone) -> Text { tone_names[tone] }

pub fn name(note: Note) -> Text { tone_name(tone_of(note)) }

pub fn is_black(note: Note) -> Bool { tone_of(note) is 1 | 3 | 6 | 8 | 10 }

// In hertz, with the A above middle C at 440. The note may be beyond the piano's keys.
pub fn frequency(note: Int) -> F64 { 440.0 * F64(2).pow(F64(note - 69) / 12.0) }

pub fn distance(a: Note, b: Note) -> Int {
  claim result >= 0 and (a + result == b or b + result == a)

  (a - b).abs()
}

// Semitones, tritones and major sevenths are harsh in any octave. A whole tone only rubs when its
// notes are side by side, and is sweet once it's spread into a seventh or a ninth.
pub fn is_harsh(semitones: Int) -> Bool { semitones == 2 or semitones % 12 is 1 | 6 | 11 }

pub fn clashes(a: Note, b: Note) -> Bool {
  claim result == (distance(a, b) is 1 | 2 | 6 | 11 | 13 | 18 | 23 | 25 | 30 | 35)

  is_harsh(distance(a, b))
}

pub fn is_small_step(from: Note, to: Note) -> Bool {
  claim result == (to == from - 2 or to == from - 1 or to == from + 1 or to == from + 2)

  1 <= distance(from, to) <= 2
}

// A clash doesn't depend on which note came first, and doubling a note is never one.
pub proof fn clashes_are_fair(a: Note, b: Note) {
  claim clashes(a, b) == clashes(b, a)
  claim if tone_of(a) == tone_of(b) { not clashes(a, b) }
}
