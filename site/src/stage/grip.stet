// A hand on a voice's pin. The voice only moves when the hand lets go, so the notes that it passes
// on the way are never played, and a leap can't be passed off as a run of small steps.
import ../ensemble { Ensemble, Move }
import ../pitch { Note }
import ../players { Voice }
import ../wish { Sign }
import ./layout { Layout, pin_lift, pin_radius, rail_y }

// `offset` is how far from its middle the pin was caught.
pub data Grip { pointer: Int, voice: Voice, offset: F64, aim: Note }

// It's in the stage's units, and `pixel` is how many of those one of the screen's pixels spans.
pub data Press { pointer: Int, x: F64, y: F64, pixel: F64 }

// How far from its middle a press below a sun or a moon still counts, in the screen's pixels.
const near_miss = 16.0

// Where the pins are drawn. One that's held follows the hand, while its old note goes on sounding.
pub fn pins_of(ensemble: Ensemble, grips: [Grip]) -> [Note; 3] {
  var pins: [Note; 3] = [
    ensemble.part(:clarinet).note,
    ensemble.part(:horn).note,
    ensemble.part(:cello).note,
  ]
  for grip in grips { pins[Int(grip.voice)] = grip.aim }
  pins
}

// What a press takes hold of, by the first of these rules that applies.
pub fn of(press: Press, layout: Layout, pins: [Note; 3], signs: [Sign]) -> Grip? {
  on_sign(press, layout, signs)
    else on_head(press, layout, pins)
    else just_below_sign(press, layout, signs)
    else on_rail(press, layout)
}

// A press on a sun or a moon brings its voice's pin to its note.
fn on_sign(press: Press, layout: Layout, signs: [Sign]) -> Grip? {
  sign = try signs.first_where(it => distance(press, layout, it, signs) <= layout.sign_radius)
  holding(press, layout, sign.move)
}

// A press on a pin's head holds it where it is.
fn on_head(press: Press, layout: Layout, pins: [Note; 3]) -> Grip? {
  voice = try layout.voice_at(press.x, press.y)
  note = pins[Int(voice)]
  chin = rail_y(voice) - pin_lift + pin_radius
  if press.y >= chin or not layout.is_near(note, press.x) { return none }
  holding(press, layout, Move { voice, to: note })
}

// A press that falls just below suns or moons counts as one on the nearest of them.
fn just_below_sign(press: Press, layout: Layout, signs: [Sign]) -> Grip? {
  above = signs.filter(it => layout.sign_at(it, signs).1 < press.y)
  sign = try above.min_by(it => distance(press, layout, it, signs))
  if distance(press, layout, sign, signs) <= near_miss * press.pixel {
    holding(press, layout, sign.move)
  } else {
    none
  }
}

// A press elsewhere along a rail brings its pin there.
fn on_rail(press: Press, layout: Layout) -> Grip? {
  voice = try layout.voice_at(press.x, press.y)
  Grip { pointer: press.pointer, voice, offset: 0.0, aim: layout.note_near(voice, press.x) }
}

fn distance(press: Press, layout: Layout, sign: Sign, signs: [Sign]) -> F64 {
  (x, y) = layout.sign_at(sign, signs)
  (press.x - x).hypot(press.y - y)
}

// The pin stays on this note until the hand moves, however far to one side of it the hand is.
fn holding(press: Press, layout: Layout, move: Move) -> Grip {
  offset = press.x - layout.x(move.to)
  Grip { pointer: press.pointer, voice: move.voice, offset, aim: move.to }
}

pub fn Grip.slide(edit self, layout: Layout, x: F64) {
  @aim = layout.note_near(@voice, x - @offset)
}
