// A hand on a voice's pin. The voice only moves when the hand lets go, so the notes that it passes
// on the way are never played, and a leap can't be passed off as a run of small steps.
import ../ensemble { Move }
import ../pitch { Note }
import ../players { Voice }
import ../wish { Sign }
import ./layout { Layout, pin_radius, rail_y }

// `offset` is how far from its middle the pin was caught.
pub data Grip { pointer: Int, voice: Voice, offset: F64, aim: Note }

// It's in the stage's units, and `pixel` is how many of those one of the screen's pixels spans.
pub data Press { pointer: Int, x: F64, y: F64, pixel: F64 }

// How far from its middle a press below a sun or a moon still counts, in the screen's pixels.
const near_miss = 16.0

// A press on a sun or a moon, or just below one, brings its voice's pin to its note. One on a pin's
// head holds it where it is, and one elsewhere along its rail brings it there. `pins` are where the
// pins are drawn.
pub fn of(press: Press, layout: Layout, pins: [Note; 3], signs: [Sign]) -> Grip? {
  Press { pointer, x, y, pixel } = press
  if signs.first_where(it => distance(press, layout, it, signs) <= layout.sign_radius)
      is some(sign) {
    return holding(press, layout, sign.move)
  }

  row = layout.voice_at(x, y)
  if row is some(voice)
      and (x - layout.x(pins[Int(voice)])).abs() <= pin_radius + 8.0
      and y < rail_y(voice) - 13.0 {
    return holding(press, layout, Move { voice, to: pins[Int(voice)] })
  }

  above = signs.filter(it => layout.sign_at(it, signs).1 < y)
  if above.min_by(it => distance(press, layout, it, signs)) is some(sign)
      and distance(press, layout, sign, signs) <= near_miss * pixel {
    return holding(press, layout, sign.move)
  }

  row.map(voice => Grip { pointer, voice, offset: 0.0, aim: layout.note_near(voice, x) })
}

fn distance(press: Press, layout: Layout, sign: Sign, signs: [Sign]) -> F64 {
  (x, y) = layout.sign_at(sign, signs)
  (press.x - x).hypot(press.y - y)
}

// The pin stays on this note until the hand moves, however far to one side of it the hand is.
fn holding(press: Press, layout: Layout, move: Move) -> Grip {
  offset = press.x - layout.x(move.to)
  Grip { pointer: press.pointer, voice: move.voice, offset, aim: move.to }
}

pub fn Grip.slide(edit self, layout: Layout, x: F64) {
  @aim = layout.note_near(@voice, x - @offset)
}
