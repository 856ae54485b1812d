import random { Rng }
import ../plain_chord { Mood, PlainChord }

// The pins are near each other, so that one's head is often under another's signs.
fn any_stage(edit rng: Rng) -> ([Note; 3], List<Sign>) {
  pins: [Note; 3] = [Note(64 + rng.below(10)), Note(62 + rng.below(12)), Note(59 + rng.below(10))]
  var signs = List<Sign>()
  for voice in Voice.all {
    for mood in Mood.all {
      to = pins[Int(voice)] + [-2, -1, 1, 2][rng.below(4)]
      if voice.can_reach(to) and rng.chance(0.7) {
        signs.push(Sign { move: Move { voice, to: Note(to) }, chord: PlainChord { root: 0, mood } })
      }
    }
  }

  (pins, signs)
}

// What a press means by the README's rule. Each voice's row is 90 units tall.
fn meaning(press: Press, layout: Layout, pins: [Note; 3], signs: [Sign]) -> Move? {
  Press { x, y, pixel, .. } = press
  by_distance = signs
    .map(sign => {
      (across, down) = layout.sign_at(sign, signs)
      ((x - across).hypot(y - down), y > down, sign.move)
    })
    .sorted_by(it => it.0)
  if by_distance.first() is some((distance, _, move)) and distance <= layout.sign_radius {
    return move
  }

  row = Voice.all.first_where(voice => -66.0 <= y - rail_y(voice) < 24.0)
  if row is some(voice)
      and y < rail_y(voice) - 13.0
      and (x - layout.x(pins[Int(voice)])).abs() <= 32.0 {
    return Move { voice, to: pins[Int(voice)] }
  }

  for (distance, is_below, move) in by_distance {
    if is_below and distance / pixel <= 16.0 { return move }
  }

  voice = try row
  to = layout.note_near(voice, x)
  if (x - layout.x(to)).abs() <= 32.0 { Move { voice, to } } else { none }
}

test "a press anywhere round a sun or a moon takes the pin that it means, on a stage of any size" {
  layout = Layout.all[each(0..2)]
  var rng = random.new(1)
  for _ in 0..400 {
    (pins, signs) = any_stage(edit rng)
    pixel = 0.7 + 2.3 * rng.float()
    for sign in signs {
      (x, y) = layout.sign_at(sign, signs)
      for _ in 0..20 {
        (across, down) = (48.0 * rng.float() - 24.0, 48.0 * rng.float() - 24.0)
        press = Press { pointer: 1, x: x + across * pixel, y: y + down * pixel, pixel }
        var grip = of(press, layout, pins, signs)

        // A finger that hasn't moved can still be reported again.
        if edit grip is some(held) { held.slide(layout, press.x) }
        expect grip.map(it => Move { voice: it.voice, to: it.aim })
          == meaning(press, layout, pins, signs)
      }
    }
  }
}
