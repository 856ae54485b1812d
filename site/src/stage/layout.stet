// Where things are on the stage, in the units of its viewBox. Every semitone has a column of the
// same width, as at the back of a real keyboard, so a distance on the screen is a distance in
// pitch.
import ../pitch { Note }
import ../players { Voice }
import ../wish { Sign }

pub const height = 540.0
pub const keys_top = 420.0

// A voice's pin stands above its rail, so that it never hides the notes beside it.
pub const pin_lift = 37.0
pub const pin_radius = 24.0

// A press counts this far to either side of a pin's middle, which takes in its timer's ring.
const pin_reach = pin_radius + 8.0

// A sun or a moon hangs below its rail, so that it hides neither the pin nor a green spot.
const sign_drop = 22.0

const first_rail = 84.0
const rail_gap = 90.0

// A voice's row ends this far below its rail, and the next one's begins there.
const row_drop = 24.0

// A phone gets narrower columns, which leaves the pins and the kittens large enough to see.
pub table Layout | column: F64 | margin: F64 | sign_radius: F64 {
  wide           | 27.0        | 114.0       | 13.0
  narrow         | 14.0        | 48.0        | 11.0
}

pub fn Layout.width(self) -> F64 { 2.0 * @margin + @column * F64(pitch.highest - pitch.lowest) }

// The middle of a note's column.
pub fn Layout.x(self, note: Note) -> F64 { @margin + @column * F64(note - pitch.lowest) }

// The left and right edges of a key. The fronts of the white keys share out their columns: five
// among C, D and E, and seven among F, G, A and B.
pub fn Layout.key_edges(self, note: Note) -> (F64, F64) {
  left = @x(note) - @column / 2.0
  if pitch.is_black(note) { return (left, left + @column) }
  tone = pitch.tone_of(note)
  (place, share) = if tone < 5 { (tone, 5.0 / 3.0) } else { (tone - 5, 7.0 / 4.0) }
  front = left + @column * (F64(place / 2) * share - F64(place))
  (front, front + @column * share)
}

pub fn rail_y(voice: Voice) -> F64 { first_rail + rail_gap * F64(Int(voice)) }

// The middle of one of the `signs`. A sun and a moon that would overlap make room for each other.
// Two of a kind never do, since a chord's notes are at least three semitones apart.
pub fn Layout.sign_at(self, sign: Sign, signs: [Sign]) -> (F64, F64) {
  var x = @x(sign.move.to)
  for other in signs {
    if other.move.voice != sign.move.voice or other.chord == sign.chord { continue }
    overlap = 2.0 * @sign_radius - (@x(other.move.to) - @x(sign.move.to)).abs()
    is_left = (sign.move.to, Int(sign.chord.mood)) < (other.move.to, Int(other.chord.mood))
    if overlap > 0.0 {
      x += overlap * if is_left { -0.5 } else { 0.5 }
    }
  }

  (x, rail_y(sign.move.voice) + sign_drop)
}

// The note of a voice's that's nearest to `x`.
pub fn Layout.note_near(self, voice: Voice, x: F64) -> Note {
  column = F64(pitch.lowest) + ((x - @margin) / @column).round()
  Note(column.to_int_clamped(voice.lowest, voice.highest))
}

// Whether a press at `x` is within reach of a pin on this note.
pub fn Layout.is_near(self, note: Note, x: F64) -> Bool { (x - @x(note)).abs() <= pin_reach }

// The voice whose rail, or the space above it where its pin stands, is at this point.
pub fn Layout.voice_at(self, x: F64, y: F64) -> Voice? {
  Voice.all.first_where(voice => {
    below = rail_y(voice) + row_drop
    below - rail_gap <= y < below and @is_near(@note_near(voice, x), x)
  })
}
