// When a kitten wishes, and what comes of it. ../wish.stet has which chords it wishes for.
part of game

// Landings are counted from 1.
const first_wishful_landing = 3

const delight_time = 2000

// A wish that came true, at the time `at`.
pub data Grant { kitten: Kitten, chord: PlainChord, purrs: Int, at: Int }

// The landing after a wish has none, unless it's the last.
fn Game.is_time_to_wish(self) -> Bool {
  landing = @hops_made()
  not @is_rehearsal
    and landing >= first_wishful_landing
    and (@wishful_landings.last() != landing - 1 or landing == @piece.hops)
}

// A wish that a move has just granted, which `listen` has yet to pay for.
data UnpaidGrant { kitten: Kitten, chord: PlainChord }

// Closes the wish if one of its chords is made. This isn't left to `listen`, since no method may be
// handed a Game in which such a wish is still open.
fn close_if_granted(edit open: Wish?, ensemble: Ensemble) -> UnpaidGrant? {
  granted = UnpaidGrant { kitten: try open?.kitten, chord: try open?.granted_by(ensemble) }
  open = none
  granted
}

// The wish that has just been granted, for as long as its kitten is delighted.
pub fn Game.delight(self) -> Grant? {
  latest = try @grants.last()
  if @now < latest.at + delight_time { latest } else { none }
}
