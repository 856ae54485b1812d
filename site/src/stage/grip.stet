// A hand on a voice's pin. The voice only moves when the hand lets go, so the notes that it passes
// on the way are never played, and a leap can't be passed off as a run of small steps.
import ../pitch { Note }
import ../players { Voice }
import ../wish { Sign }
import ./layout { Layout, pin_radius, rail_y }

// `offset` is how far from its middle the pin was caught.
pub data Grip { pointer: Int, voice: Voice, offset: F64, aim: Note }

// It's in the stage's units, and `pixel` is how many of those one of the screen's pixels spans.
pub data Press { pointer: Int, x: F64, y: F64, pixel: F64 }

// `pins` are where the voices' pins are drawn.
pub fn of(press: Press, layout: Layout, pins: [Note; 3], signs: [Sign]) -> Grip? {
  on_sign(press, layout, signs) else on_rail(press, layout, pins)
}

// A press on a pin's head holds it where it is. One elsewhere along its rail brings it there.
fn on_rail(press: Press, layout: Layout, pins: [Note; 3]) -> Grip? {
  Press { pointer, x, y, .. } = press
  voice = try layout.voice_at(x, y)
  from_pin = x - layout.x(pins[Int(voice)])
  is_on_head = from_pin.abs() <= pin_radius + 8.0 and y < rail_y(voice) - 13.0
  offset = if is_on_head { from_pin } else { 0.0 }
  Grip { pointer, voice, offset, aim: layout.note_near(voice, x - offset) }
}

// A press on a sun or a moon brings its voice's pin to its note.
fn on_sign(press: Press, layout: Layout, signs: [Sign]) -> Grip? {
  Press { pointer, x, y, .. } = press
  sign = try signs.first_where(it => {
    (middle_x, middle_y) = layout.sign_at(it, signs)
    (x - middle_x).hypot(y - middle_y) <= layout.sign_radius
  })

  Grip { pointer, voice: sign.step.voice, offset: x - layout.x(sign.step.to), aim: sign.step.to }
}

pub fn Grip.slide(edit self, layout: Layout, x: F64) {
  @aim = layout.note_near(@voice, x - @offset)
}
