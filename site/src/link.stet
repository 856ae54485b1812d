// Writes a recording in letters, so that a whole duet fits in a link.
import ./game { Game }
import ./pitch { Note, Tone }
import ./plain_chord { Mood, PlainChord }
import ./players { Sounding }
import ./recording { Entry, is_playable }

// There's one for each key, from the lowest up.
const letters = "abcdefghijklmnopqrstuvwxyz0123456789Z"
const silence = '_'
const letters_per_chord = 5

// A mark goes before its chord, so that a link that's cut short can't lose just the mark.
table letter_for(mark: Mood) -> u8 {
  :sunny   => 'S'
  :moonlit => 'M'
}

pub fn write(recording: [Entry]) -> Text {
  claim spells(result.bytes, recording)

  var text = ""
  for entry in recording {
    if entry.mark is some(mark) { text.push(letter_for(mark)) }
    for note in entry.sounding.voices { text.push(letter_of(note)) }
    for note in entry.sounding.paws { text.push(letter_of(note)) }
  }

  text
}

// Whether the text has the letters of each entry in turn, and no more.
spec fn spells(text: [u8], recording: [Entry]) -> Bool {
  text.size == recording.sum(size_of)
    and every i, entry in recording { is_spelled_at(text, recording[..i].sum(size_of), entry) }
}

spec fn is_spelled_at(text: [u8], at: Int, entry: Entry) -> Bool {
  start = if entry.mark is none { at } else { at + 1 }
  (if entry.mark is some(mark) { text.get(at) == letter_for(mark) })
    and text.get(start) == letter_of(entry.sounding.voices[0])
    and text.get(start + 1) == letter_of(entry.sounding.voices[1])
    and text.get(start + 2) == letter_of(entry.sounding.voices[2])
    and text.get(start + 3) == letter_of(entry.sounding.paws[0])
    and text.get(start + 4) == letter_of(entry.sounding.paws[1])
}

fn letter_of(note: Note?) -> u8 {
  if note is some(key) { letters[key - pitch.lowest] } else { silence }
}

// It's none for text that's been cut short within a chord, or that the page couldn't have written.
pub fn read(text: Str) -> List<Entry>? {
  claim never panics

  // A chord that's shown as sweet has no clash in it.
  claim if result is some(recording) {
    every entry in recording { entry.sounding.hides_no_clash() }
  }

  // A sun or a moon is only ever on a plain chord of its kind, with all three voices.
  claim if result is some(recording) {
    every entry in recording {
      if entry.mark is some(mood) {
        any root: Tone { PlainChord { root, mood }.is_heard_in(entry.sounding) }
      }
    }
  }

  claim every written: List<Entry> {
    if spells(text.bytes, written) and not written.is_empty() and written.all(is_playable) {
      result == written
    }
  }

  var recording = List<Entry>(), at = 0
  while at < text.size {
    invariant at == recording.sum(size_of)
    invariant every written: List<Entry> {
      if spells(text.bytes, written) { recording.is_prefix_of(written) }
    }

    entry = try entry_at(text, at)
    recording.push(entry)
    at += size_of(entry)
  }

  if not recording.is_empty() and recording.all(is_playable) { recording } else { none }
}

fn size_of(entry: Entry) -> Size {
  letters_per_chord + if entry.mark is none { 0 } else { 1 }
}

fn entry_at(text: [u8], at: Size) -> Entry? {
  proved require at < text.size
  claim every entry: Entry {
    if is_spelled_at(text, at, entry) { result == entry }
  }

  // Each letter reads back as its note, and none can be taken for a mark.
  prove every note: Note? { note_of(letter_of(note)) == note }
  prove every note: Note? { letter_of(note) != 'S' and letter_of(note) != 'M' }
  mark = Mood.all.first_where(it => letter_for(it) == text[at])
  start = if mark is none { at } else { at + 1 }
  if start + letters_per_chord > text.size { return none }
  spelling = text[start..start + letters_per_chord]
  if not spelling.all(letter => letter == silence or letters.has(letter)) { return none }
  Entry { sounding: chord_at(text, start), mark }
}

fn chord_at(text: [u8], at: Int) -> Sounding {
  Sounding {
    voices: [note_of(text[at]), note_of(text[at + 1]), note_of(text[at + 2])],
    paws: [note_of(text[at + 3]), note_of(text[at + 4])],
  }
}

fn note_of(letter: u8) -> Note? { letters.find(letter).map(at => Note(pitch.lowest + at)) }

// A duet that's kept or sent comes back with just the chords that were played, and their marks.
pub proof fn every_game_reads_back(game: Game) {
  claim read(write(game.recording)) == game.recording
}
