import ./pitch

fn symbol_of(notes: [Note]) -> Text { of(notes)?.symbol() else "silence" }

fn words_of(notes: [Note]) -> Text { of(notes)?.words() else "silence" }

test "familiar chords get their familiar names" {
  expect symbol_of([60, 64, 67]) == "C" and words_of([60, 64, 67]) == "C major"
  expect symbol_of([76, 60, 57, 69]) == "Am" and words_of([76, 60, 57]) == "A minor"
  expect symbol_of([55, 59, 62, 65]) == "G7"
  expect symbol_of([58, 65]) == "B♭5"
  expect symbol_of([60, 72]) == "C unison"
  expect symbol_of([]) == "silence"
}

test "the lowest note chooses between names, or is written after a slash" {
  expect symbol_of([60, 64, 67, 69]) == "C6" and symbol_of([60, 64, 67, 57]) == "Am7"
  expect symbol_of([60, 65, 67]) == "Csus4" and symbol_of([60, 53, 67]) == "Fsus2"
  expect symbol_of([60, 52, 67]) == "C/E" and words_of([60, 52, 67]) == "C major, over E"
}

test "notes that are in no chord are named as strays" {
  expect symbol_of([60, 64, 67, 78]) == "C + F♯"
  expect words_of([60, 64, 67, 78, 73]) == "C major, plus a stray C♯ and F♯"
}

// What follows reads a name as a musician would, without looking at the table of qualities.
fn read_tone(text: Str) -> (Int, Text) {
  natural = "C D EF G A B".bytes.find(text[0]) else panic("no note begins {text}")
  rest = text[1..]
  if rest.strip_prefix("♯") is some(after) { return (natural + 1, after) }
  if rest.strip_prefix("♭") is some(after) { return (natural - 1, after) }
  (natural, rest)
}

// A part of a name, with the semitones that it adds to a major triad and those that it takes away.
type Mark = (Text, List<Int>, List<Int>)

const symbol_marks: List<Mark> = [
  (" unison", [], [4, 7]), ("maj7", [11], []), ("maj9", [11, 2], []), ("m", [3], [4]),
  ("dim7", [3, 6, 9], [4, 7]), ("dim", [3, 6], [4, 7]), ("aug", [8], [7]), ("sus4", [5], [4]),
  ("sus2", [2], [4]), ("add9", [2], []), ("add11", [5], []), ("no3", [], [4]), ("no5", [], [7]),
  (",5", [], [7]), ("♭5", [6], [7]), ("5", [], [4]), ("6", [9], []), ("7", [10], []),
  ("9", [10, 2], []), ("(", [], []), (")", [], []),
]

const word_marks: List<Mark> = [
  ("in unison", [], [4, 7]),
  ("major seventh", [11], []),
  ("major ninth", [11, 2], []),
  ("major", [], []),
  ("minor", [3], [4]),
  ("dominant", [], []),
  ("augmented", [8], [7]),
  ("diminished seventh", [3, 6, 9], [4, 7]),
  ("diminished", [3, 6], [4, 7]),
  ("half-diminished", [3, 6, 10], [4, 7]),
  ("suspended fourth", [5], [4]),
  ("suspended second", [2], [4]),
  ("open fifth", [], [4]),
  ("bare", [], [4, 7]),
  ("sixth", [9], []),
  ("seventh", [10], []),
  ("ninth", [10, 2], []),
  ("a ninth", [2], []),
  ("an eleventh", [5], []),
  ("no third", [], [4]),
  ("no fifth", [], [7]),
  ("with", [], []),
  ("and", [], []),
  ("a ", [], []),
  (" ", [], []),
]

fn read_steps(suffix: Str, marks: [Mark]) -> List<Int> {
  var steps: List<Int> = [0, 4, 7], rest: Text = suffix
  while not rest.is_empty() {
    (mark, added, dropped) = marks.first_where(it => rest.starts_with(it.0)) else panic("{rest}")
    steps = steps.filter(step => not dropped.has(step)) + added
    rest = copy rest[mark.size..]
  }

  steps
}

// The lowest tone, and then all of the tones in order.
fn read_symbol(symbol: Str) -> (Int, List<Int>) {
  pieces = symbol.split_text(" + ")
  (name, slash) = pieces[0].cut('/')
  (root, suffix) = read_tone(name)
  bass = if slash is some(text) { read_tone(text).0 } else { root }
  tones = read_steps(suffix, symbol_marks).map(step => (root + step) % 12)
    + pieces[1..].map(it => read_tone(it).0)
  (bass, range(12).filter(tone => tone == bass or tones.has(tone)))
}

fn range(size: Size) -> List<Int> { List.filled_by(size, i => i) }

// Every set of from one to five tones.
fn playable_sets() -> List<List<Int>> {
  range(4096)
    .map(bits => range(12).filter(tone => (bits >> tone) & 1 == 1))
    .filter(tones => 1 <= tones.size <= 5)
}

fn voiced(tones: [Int], bass: Int) -> List<Note> {
  tones.map(tone => Note(if tone == bass { 48 + tone } else { 60 + tone }))
}

test "every name that can be played reads back as exactly its notes" {
  set_time_limit(120s)
  for tones in playable_sets() {
    for bass in tones {
      expect read_symbol(symbol_of(voiced(tones, bass))) == (bass, tones)
    }
  }
}

test "notes that don't clash always make a whole chord, with no strays" {
  for tones in playable_sets() {
    if tones.any(a => tones.any(b => pitch.is_harsh((a - b).abs() + 12))) { continue }
    for bass in tones {
      chord = of(voiced(tones, bass)) else panic("these notes aren't silence")
      expect chord.shape.quality.steps.size == tones.size
    }
  }
}

test "the words for each kind of chord mean its notes too" {
  for quality in Quality.all {
    expect read_steps(quality.words, word_marks).sorted() == quality.steps
  }
}
