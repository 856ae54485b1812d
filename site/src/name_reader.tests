// Reads a chord's name as a musician would, without any of the page's code.

fn read_tone(text: Str) -> (Int, Text) {
  natural = "C D EF G A B".bytes.find(text[0]) else panic("no note begins {text}")
  rest = text[1..]
  if rest.strip_prefix("♯") is some(after) { return (natural + 1, after) }
  if rest.strip_prefix("♭") is some(after) { return (natural - 1, after) }
  (natural, rest)
}

fn read_lone_tone(text: Str) -> Int {
  (tone, "") = read_tone(text) else panic("{text} is more than a note")
  tone
}

// A part of a name, with the semitones that it adds to a major triad and those that it takes away.
pub type Mark = (Text, List<Int>, List<Int>)

const symbol_marks: List<Mark> = [
  (" unison", [], [4, 7]),
  (" tritone", [6], [4, 7]),
  ("maj7", [11], []),
  ("maj9", [11, 2], []),
  ("m", [3], [4]),
  ("dim7", [3, 6, 9], [4, 7]),
  ("dim", [3, 6], [4, 7]),
  ("aug", [8], [7]),
  ("sus4", [5], [4]),
  ("sus2", [2], [4]),
  ("add9", [2], []),
  ("add11", [5], []),
  ("no3", [], [4]),
  ("no5", [], [7]),
  (",5", [], [7]),
  ("♭5", [6], [7]),
  ("5", [], [4]),
  ("6", [9], []),
  ("7", [10], []),
  ("9", [10, 2], []),
  ("(", [], []),
  (")", [], []),
]

pub const word_marks: List<Mark> = [
  ("in unison", [], [4, 7]),
  ("tritone", [6], [4, 7]),
  ("major seventh", [11], []),
  ("major ninth", [11, 2], []),
  ("major", [], []),
  ("minor", [3], [4]),
  ("dominant", [], []),
  ("augmented", [8], [7]),
  ("diminished seventh", [3, 6, 9], [4, 7]),
  ("diminished", [3, 6], [4, 7]),
  ("half-diminished", [3, 6, 10], [4, 7]),
  ("suspended fourth", [5], [4]),
  ("suspended second", [2], [4]),
  ("open fifth", [], [4]),
  ("bare", [], [4, 7]),
  ("sixth", [9], []),
  ("seventh", [10], []),
  ("ninth", [10, 2], []),
  ("a ninth", [2], []),
  ("an eleventh", [5], []),
  ("no third", [], [4]),
  ("no fifth", [], [7]),
  ("with", [], []),
  ("and", [], []),
  ("a ", [], []),
  (" ", [], []),
]

pub fn read_intervals(suffix: Str, marks: [Mark]) -> List<Int> {
  var intervals: List<Int> = [0, 4, 7], rest: Text = suffix
  while not rest.is_empty() {
    (mark, added, dropped) = marks.first_where(it => rest.starts_with(it.0)) else panic("{rest}")
    intervals = intervals.filter(interval => not dropped.has(interval)) + added
    rest = copy rest[mark.size..]
  }

  intervals
}

// The lowest tone, and then all of the tones in order.
pub fn read_symbol(symbol: Str) -> (Int, List<Int>) {
  pieces = symbol.split_text(" + ")
  (name, slash) = pieces[0].cut('/')
  (root, suffix) = read_tone(name)
  bass = if slash is some(text) { read_lone_tone(text) } else { root }
  tones = read_intervals(suffix, symbol_marks).map(interval => (root + interval) % 12)
    + pieces[1..].map(read_lone_tone)
  (bass, range(12).filter(tone => tone == bass or tones.has(tone)))
}

// The same, from a sentence such as "C major, over G, plus a stray C♯ and F♯".
pub fn read_words(words: Str) -> (Int, List<Int>) {
  (chord, strays) = words.cut_text(", plus a stray ")
  (name, over) = chord.cut_text(", over ")
  (root, kind) = read_tone(name)
  bass = if over is some(text) { read_lone_tone(text) } else { root }
  var tones = read_intervals(kind, word_marks).map(interval => (root + interval) % 12)
  if strays is some(text) { tones += text.split_text(" and ").map(read_lone_tone) }
  (bass, range(12).filter(tone => tone == bass or tones.has(tone)))
}

pub fn range(size: Size) -> List<Int> { List.filled_by(size, i => i) }
