// One of a voice's four steps, each of which has a button and a key.
import ./ensemble { Ensemble }
import ./pitch { Note }
import ./players { Voice }

pub data Arrow { voice: Voice, semitones: Int }

// From left to right.
pub fn arrows_of(voice: Voice) -> List<Arrow> {
  [-2, -1, 1, 2].map(semitones => Arrow { voice, semitones })
}

pub fn Arrow.label(self) -> Text {
  "{@voice.title} {if @semitones < 0 { "down" } else { "up" }} {@semitones.abs()}"
}

// It's none for a step off the end of the rail.
pub fn Arrow.destination(self, ensemble: Ensemble) -> Note? {
  note = ensemble.part(@voice).note + @semitones
  if @voice.can_reach(note) { Note(note) } else { none }
}
