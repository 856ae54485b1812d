// What the stage shows at one instant.
import math { pi }
import ../game { Game, Grant, Hop }
import ../pitch { Note }
import ../playback { Playback }
import ../players { Kitten, Sounding, Voice }
import ./grip { Grip }
import ./layout { Layout, keys_top }

// The last part of a crouch is spent in the air, in milliseconds. The piano's pedal is down, so the
// old note rings on until the kitten lands.
pub const leap_time = 420

// `pins` are where the voices stand, even the ones that are silent.
pub data Scene {
  sounding: Sounding,
  pins: [Note; 3],
  hop: Hop?,
  now: Int,
  is_tense: Bool,
  delight: Grant? = none,
}

pub fn of_game(game: Game, grips: [Grip]) -> Scene {
  ensemble = game.ensemble
  Scene {
    sounding: ensemble.sounding(),
    pins: grip.pins_of(ensemble, grips),
    hop: game.hop,
    now: game.now,
    is_tense: not ensemble.is_in_harmony(),
    delight: game.delight(),
  }
}

pub fn of_playback(duet: Playback, time: Int) -> Scene {
  index = duet.index_at(time)
  sounding = duet.entries[index].sounding
  Scene {
    sounding,
    pins: [duet.pin(index, :clarinet), duet.pin(index, :horn), duet.pin(index, :cello)],
    hop: duet.hop_after(index),
    now: time,
    is_tense: not sounding.clashes().is_empty(),
  }
}

pub fn Scene.pin(self, voice: Voice) -> Note { @pins[Int(voice)] }

pub type Stance = asleep | content | delighted | worried | crouching | leaping

// `heading` is 1 for a kitten that's about to go right, -1 for left, and otherwise 0.
pub data Pose { stance: Stance, x: F64, y: F64, tilt: F64 = 0.0, heading: F64 = 0.0 }

pub fn Scene.pose(self, layout: Layout, kitten: Kitten) -> Pose {
  key = @sounding.paw(kitten)
  (x, y) = footing(layout, kitten, key)
  if @hop is some(hop) and hop.kitten == kitten {
    return hopping((x, y), footing(layout, kitten, hop.key), hop.lands_at - @now)
  }

  at_ease: Stance = if @delight?.kitten == kitten { :delighted } else { :content }
  stance: Stance = if key is none { :asleep } else if @is_tense { :worried } else { at_ease }
  Pose { stance, x, y }
}

// Until it joins in, each kitten naps at its own end of the piano.
pub fn footing(layout: Layout, kitten: Kitten, key: Note?) -> (F64, F64) {
  if key is some(note) { return (layout.x(note), keys_top + 14.0) }
  inset = max(layout.margin * 0.48, 42.0)
  (if kitten == :miso { layout.width() - inset - 8.0 } else { inset }, keys_top - 4.0)
}

fn hopping(from: (F64, F64), to: (F64, F64), time_left: Int) -> Pose {
  span = to.0 - from.0
  heading = if span < 0.0 { -1.0 } else { 1.0 }
  if time_left > leap_time {
    return Pose { stance: :crouching, x: from.0, y: from.1, heading }
  }

  progress = 1.0 - F64(time_left) / F64(leap_time)
  arc = (40.0 + span.abs() * 0.1) * (progress * pi).sin()
  Pose {
    stance: :leaping,
    x: from.0 + span * progress,
    y: from.1 + (to.1 - from.1) * progress - arc,
    tilt: heading * 28.0 * (progress * pi).sin(),
    heading,
  }
}
