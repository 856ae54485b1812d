// Scoring and recording, which follow each move and each tick.
part of game

// Scores and records whatever is sounding now, along with any wish that it has `granted`.
fn Game.listen(edit self, granted: UnpaidGrant? = none) {
  proved require if granted is some(it) {
    it.chord.is_made_by(@ensemble) and @wish is none and @grants.size < @wishful_landings.size
  }

  // The waiting landings are paid for first, since they may raise the wish's multiplier.
  sounding = @ensemble.sounding()
  if @ensemble.is_in_harmony() { @score.resolve(sounding.tone_count()) }
  if granted is some(UnpaidGrant { kitten, chord }) {
    purrs = @score.pay_for_wish(is_last: @score.verdicts.size == @piece.hops)
    @grants.push(Grant { kitten, chord, purrs, at: @now })
  }

  if granted is not none or @recording.last()?.sounding != sounding {
    @recording.push(Entry { sounding, mark: granted?.chord.mood })
  }

  if @is_over() { @wish = none }
}

// Whether the score is the one given, with its waiting landings paid for if, and only if, all three
// voices are playing and none owes.
spec fn Game.has_scored(self, verdicts: [Verdict], streak: Int, purrs: Int) -> Bool {
  waiting = verdicts.count(verdict => verdict is :pending(_))
  if every voice: Voice { @ensemble.part(voice).standing == :clear } {
    @score.verdicts == paid(verdicts)
      and @score.streak == streak + waiting
      and @score.purrs == purrs + earnings(streak, waiting, @ensemble.sounding().tone_count())
  } else {
    @score.verdicts == verdicts and @score.streak == streak and @score.purrs == purrs
  }
}

// Whether the recording has kept what it had, and has gained what's sounding if that's a change.
// A chord with a `mark` always is one (see `move`).
spec fn Game.has_recorded(self, before: [Entry], mark: Mood?) -> Bool {
  sounding = @ensemble.sounding()
  if before.last()?.sounding == sounding and mark is none {
    @recording == before
  } else {
    @recording == before + [Entry { sounding, mark }]
  }
}
