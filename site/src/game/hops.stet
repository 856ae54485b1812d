// The kittens crouch, and land.
part of game

// A hop that a kitten is crouching for.
pub data Hop { kitten: Kitten, key: Note, lands_at: Int }

fn Game.crouch(edit self) {
  proved require @hops_made() < @piece.hops

  // After Miso's solo they take turns.
  turn = @hops_made() - @piece.solo_hops
  kitten: Kitten = if turn >= 0 and turn % 2 == 0 { :pepper } else { :miso }
  key = stroll.choose_key(@ensemble, kitten, @piece.mischief, edit @rng)
  @hop = Hop { kitten, key, lands_at: @now + @piece.crouch_time }
}

fn Game.land(edit self) {
  hop = @hop else return
  @hop = none
  @wish = none
  @way_back = none
  due_at = @now + @piece.debt_time
  @ensemble.land(hop.kitten, hop.key, due_at)
  @score.add_landing(due_at)
  if @is_time_to_wish() and wish.of(hop.kitten, @ensemble) is some(made) {
    @wishful_landings.push(@hops_made())
    @wish = made
  }
}

// Whether a kitten is crouching for a key that would clash with this voice.
pub fn Game.is_threatened(self, voice: Voice) -> Bool {
  @hop is some(hop) and pitch.clashes(hop.key, @ensemble.part(voice).note)
}

// Of the voices that are playing, those that are warned are just the ones that the landing would
// give a debt, whether or not they have one already.
pub proof fn warnings_come_true(game: Game, voice: Voice) {
  claim if game.ensemble.part(voice).standing != :silent {
    game.is_threatened(voice)
      == (game.hop is some(hop)
        and advice.imagine_landing(game.ensemble, hop.kitten, hop.key).part(voice).deadlines().size
          > game.ensemble.part(voice).deadlines().size)
  }
}
