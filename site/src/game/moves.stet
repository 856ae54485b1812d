// What a move does to a game.
part of game

pub fn Game.move(edit self, voice: Voice, to: Note) {
  spec before = (old @ensemble).part(voice)
  claim if voice.can_reach(to) { @ensemble.part(voice).note == to }
  claim if not voice.can_reach(to) { identical(self, old self) }
  claim every kitten: Kitten { @ensemble.paw(kitten) == (old @ensemble).paw(kitten) }
  claim every other: Voice {
    other == voice or @ensemble.part(other) == (old @ensemble).part(other)
  }

  claim @hop == old @hop and @now == old @now

  // Debts.

  claim if before.owes() {
    (@ensemble.part(voice).standing == :clear)
      == (voice.can_reach(to)
        and 1 <= (to - before.note).abs() <= 2
        and (old @ensemble).fits(voice, to))
  }

  claim if before.owes() and @ensemble.part(voice).standing != :clear {
    @ensemble.part(voice).standing == before.standing
  }

  // A voice that didn't owe is put in debt by just the moves that clash. One that's playing is
  // never the worse for staying where it is.
  spec stays = before.standing != :silent and to == before.note
  claim if stays { @ensemble.part(voice) == before }
  claim if voice.can_reach(to) and not before.owes() and not stays {
    @ensemble.part(voice).standing
      == if (old @ensemble).fits(voice, to) { :clear } else { :owing([@now + @piece.debt_time]) }
  }

  // Verdicts and purrs.

  claim if voice.can_reach(to) {
    @has_scored(
      (old @score).verdicts,
      (old @score).streak,
      (old @score).purrs + @grants[(old @grants).size..].sum(grant => grant.purrs),
    )
  }

  // Wishes.

  // A move grants the open wish if, and only if, one of its chords is then made. That closes it,
  // and pays by the streak as it stands once the waiting landings are paid for.
  claim if old @wish is some(open) and open.granted_by(@ensemble) is some(chord) {
    @wish is none
      and @grants.size == (old @grants).size + 1
      and (old @grants).is_prefix_of(@grants)
      and @grants.last() is some(grant)
      and grant.kitten == open.kitten
      and grant.chord == chord
      and @ensemble.sounding() != (old @ensemble).sounding()
      and grant.purrs == wish_earnings(@score.streak, @hops_made() == @piece.hops)
  } else {
    @grants == old @grants and (@is_over() or @wish == old @wish)
  }

  claim @wishful_landings == old @wishful_landings

  // The recording, and Oops.

  claim if voice.can_reach(to) {
    @has_recorded(old @recording, (old @wish)?.granted_by(@ensemble)?.mood)
  }

  // The last move is the latest that changed a note, however far it went.
  claim if @ensemble.part(voice).note == before.note {
    @way_back == old @way_back
  } else {
    @way_back == Move { voice, to: before.note }
  }

  if not voice.can_reach(to) { return }
  from = @ensemble.part(voice).note
  if to != from { @way_back = Move { voice, to: from } }
  @ensemble.move(voice, to, @now + @piece.debt_time)
  granted = close_if_granted(edit @wish, @ensemble)
  @listen(granted: granted)
}
