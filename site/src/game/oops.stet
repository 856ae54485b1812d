// Taking the last move back.
part of game

// The way back is a move like any other, so it's no way round a debt. But it can't be taken back.
pub fn Game.take_back(edit self) {
  claim if old @way_back is some(back) {
    identical(self, Game { ..(old self).after_move(back), way_back: none })
  } else {
    identical(self, old self)
  }

  // The voice is heard where it came from, everyone else carries on, and there's no second press.
  claim every voice: Voice {
    if old @way_back is some(back) and back.voice == voice {
      @ensemble.part(voice).sound() == back.to
    } else {
      @ensemble.part(voice) == (old @ensemble).part(voice)
    }
  }

  claim every kitten: Kitten { @ensemble.paw(kitten) == (old @ensemble).paw(kitten) }
  claim @hop == old @hop and @now == old @now and @way_back is none

  // No debt is lost except by a small step to a note that fits.
  claim every voice: Voice {
    (before, after) = ((old @ensemble).part(voice), @ensemble.part(voice))
    if before.owes() and after.standing != before.standing {
      1 <= (after.note - before.note).abs() <= 2 and (old @ensemble).fits(voice, after.note)
    }
  }

  back = copy @way_back else return
  @move(back.voice, back.to)
  @way_back = none
}

spec fn Game.after_move(self, move: Move) -> Game {
  var moved = self
  moved.move(move.voice, move.to)
  moved
}
