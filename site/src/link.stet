// Writes a recording in letters, so that a whole duet fits in a link.
import ./ensemble { Ensemble }
import ./pitch { Note }
import ./players { Sounding, Voice }

// There's one for each key, from the lowest up.
const letters = "abcdefghijklmnopqrstuvwxyz0123456789Z"
const silence = '_'
const letters_per_chord = 5

pub fn write(recording: [Sounding]) -> Text {
  var text = ""
  for chord in recording {
    for note in chord.voices { text.push(letter_of(note)) }
    for note in chord.paws { text.push(letter_of(note)) }
  }

  text
}

fn letter_of(note: Note?) -> u8 {
  if note is some(key) { letters[key - pitch.lowest] } else { silence }
}

// It's none for text that's been cut short within a chord, or that the page couldn't have written.
pub fn read(text: Str) -> List<Sounding>? {
  // A chord that's shown as sweet has no clash in it.
  claim if result is some(recording) {
    every chord in recording { chord.hides_no_clash() }
  }

  if text.is_empty() or text.size % letters_per_chord != 0 { return none }
  if not text.bytes.all(letter => letter == silence or letters.has(letter)) { return none }
  recording = text.bytes.chunks(letters_per_chord).map(read_chord)
  if recording.all(is_playable) { recording } else { none }
}

fn read_chord(text: [u8]) -> Sounding {
  notes = text.map(letter => letters.find(letter).map(at => Note(pitch.lowest + at)))
  Sounding { voices: [notes[0], notes[1], notes[2]], paws: [notes[3], notes[4]] }
}

fn is_playable(chord: Sounding) -> Bool {
  claim if result { chord.hides_no_clash() }

  proof players.only_kittens_hide_a_clash(chord)
  Voice.all.all(voice => voice.can_reach(chord.voice(voice) else voice.lowest))
    and not (chord.paws is [some(miso), some(pepper)] and pitch.clashes(miso, pepper))
}

// So no chord that a game plays is ever taken for damage.
pub proof fn every_ensemble_is_playable(ensemble: Ensemble) {
  claim is_playable(ensemble.sounding())
}
