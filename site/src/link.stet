// Writes a recording in letters, so that a whole duet fits in a link.
import ./ensemble { Ensemble }
import ./game { Game }
import ./pitch { Note }
import ./players { Sounding, Voice }

// There's one for each key, from the lowest up.
const letters = "abcdefghijklmnopqrstuvwxyz0123456789Z"
const silence = '_'
const letters_per_chord = 5

pub fn write(recording: [Sounding]) -> Text {
  claim result.size == recording.size * letters_per_chord
  claim every i, chord in recording { is_spelled_at(result.bytes, i * letters_per_chord, chord) }

  var text = ""
  for at, chord in recording {
    invariant text.size == at * letters_per_chord

    for note in chord.voices { text.push(letter_of(note)) }
    for note in chord.paws { text.push(letter_of(note)) }
  }

  text
}

spec fn is_spelled_at(text: [u8], at: Int, chord: Sounding) -> Bool {
  text.get(at) == letter_of(chord.voices[0])
    and text.get(at + 1) == letter_of(chord.voices[1])
    and text.get(at + 2) == letter_of(chord.voices[2])
    and text.get(at + 3) == letter_of(chord.paws[0])
    and text.get(at + 4) == letter_of(chord.paws[1])
}

fn letter_of(note: Note?) -> u8 {
  if note is some(key) { letters[key - pitch.lowest] } else { silence }
}

// It's none for text that's been cut short within a chord, or that the page couldn't have written.
pub fn read(text: Str) -> List<Sounding>? {
  // A chord that's shown as sweet has no clash in it.
  claim if result is some(recording) {
    every chord in recording { chord.hides_no_clash() }
  }

  if text.is_empty() or text.size % letters_per_chord != 0 { return none }
  if not text.bytes.all(letter => letter == silence or letters.has(letter)) { return none }
  recording =
    List.filled_by(text.size / letters_per_chord, i => chord_at(text, i * letters_per_chord))
  if recording.all(is_playable) { recording } else { none }
}

fn chord_at(text: [u8], at: Int) -> Sounding {
  Sounding {
    voices: [note_of(text[at]), note_of(text[at + 1]), note_of(text[at + 2])],
    paws: [note_of(text[at + 3]), note_of(text[at + 4])],
  }
}

fn note_of(letter: u8) -> Note? { letters.find(letter).map(at => Note(pitch.lowest + at)) }

pub fn is_playable(chord: Sounding) -> Bool {
  claim if result { chord.hides_no_clash() }

  proof players.only_kittens_hide_a_clash(chord)
  Voice.all.all(voice => voice.can_reach(chord.voice(voice) else voice.lowest))
    and not (chord.paws is [some(miso), some(pepper)] and pitch.clashes(miso, pepper))
}

// So no chord that a game plays is ever taken for damage.
pub proof fn every_ensemble_is_playable(ensemble: Ensemble) {
  claim is_playable(ensemble.sounding())
}

// A duet that's kept or sent comes back with just the chords that were played.
pub proof fn every_game_reads_back(game: Game) {
  claim read(write(game.recording)) == game.recording

  // Each letter reads back as its note, the reader accepts every one, and so each chord reads back.
  text = write(game.recording)
  prove every note: Note? { note_of(letter_of(note)) == note }
  prove every note: Note? { letter_of(note) == silence or letters.has(letter_of(note)) }
  prove every at, letter in text.bytes { letter == silence or letters.has(letter) } by {
    prove is_spelled_at(
      text.bytes,
      at / letters_per_chord * letters_per_chord,
      game.recording[at / letters_per_chord],
    )
  }

  prove every i, chord in game.recording { chord_at(text.bytes, i * letters_per_chord) == chord }
}
