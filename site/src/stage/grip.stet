// A hand on a voice's pin. The voice only moves when the hand lets go, so the notes that it passes
// on the way are never played, and a leap can't be passed off as a run of small steps.
import ../ensemble { Ensemble }
import ../pitch { Note }
import ../players { Voice }
import ../wish { Sign }
import ./layout { Layout, pin_radius, rail_y }

// `offset` is how far from its middle the pin was caught.
pub data Grip { pointer: Int, voice: Voice, offset: F64, aim: Note }

// A press on a pin's head holds it where it is. One elsewhere along its rail brings it there.
pub fn at(layout: Layout, ensemble: Ensemble, pointer: Int, x: F64, y: F64) -> Grip? {
  voice = try layout.voice_at(x, y)
  from_pin = x - layout.x(ensemble.part(voice).note)
  is_on_head = from_pin.abs() <= pin_radius + 8.0 and y < rail_y(voice) - 13.0
  offset = if is_on_head { from_pin } else { 0.0 }
  Grip { pointer, voice, offset, aim: layout.note_near(voice, x - offset) }
}

// A press on a sun or a moon brings its voice's pin to its note.
pub fn on_sign(layout: Layout, signs: [Sign], pointer: Int, x: F64, y: F64) -> Grip? {
  sign = try signs.first_where(it => {
    (middle_x, middle_y) = layout.sign_at(it, signs)
    (x - middle_x).hypot(y - middle_y) <= layout.sign_radius
  })

  Grip { pointer, voice: sign.step.voice, offset: x - layout.x(sign.step.to), aim: sign.step.to }
}

pub fn Grip.slide(edit self, layout: Layout, x: F64) {
  @aim = layout.note_near(@voice, x - @offset)
}
