// What each instrument sounds like.
import ../players { Player }

// `harmonics` are the strengths of the fundamental and its overtones. A note rises to `peak` over
// `attack` seconds, and then fades toward `sustain`, with a time constant of `decay`. No sustain is
// zero, since a note that's judged has to be heard. `vibrato` is in cents.
pub table Timbre | harmonics: [F64] | attack: F64 | peak: F64 | sustain: F64 | decay: F64
    | vibrato: F64 | pan: F64 {
  cello    | [1.0, 0.72, 0.5, 0.42, 0.26, 0.2, 0.14, 0.08, 0.07, 0.04] | 0.09  | 0.2  | 0.125 | 0.4  | 9.0 | -0.4
  horn     | [1.0, 0.56, 0.27, 0.12, 0.05, 0.02]                       | 0.07  | 0.15 | 0.09  | 0.4  | 2.0 | 0.1
  clarinet | [1.0, 0.03, 0.52, 0.05, 0.24, 0.03, 0.08]                 | 0.04  | 0.11 | 0.065 | 0.35 | 3.0 | 0.45
  piano    | [1.0, 0.5, 0.26, 0.2, 0.1, 0.08, 0.03, 0.03]              | 0.004 | 0.38 | 0.065 | 0.32 | 0.0 | 0.0
}

pub fn of(player: Player) -> Timbre {
  match player {
    :voice(:cello) => :cello
    :voice(:horn) => :horn
    :voice(:clarinet) => :clarinet
    :kitten(_) => :piano
  }
}
