// What time does to a game.
part of game

// The most time that can pass at once. It's far less than any crouch or debt lasts.
pub const longest_tick = 250

pub type Tick = Int where 0 <= it <= longest_tick

pub fn Game.advance(edit self, tick: Tick) {
  spec lands = old @hop is some(hop) and hop.lands_at <= old @now + tick
  claim @now == old @now + tick

  // No voice moves by itself.
  claim every voice: Voice {
    @ensemble.part(voice).note == (old @ensemble).part(voice).note
  }

  // Hops.

  // A kitten keeps to the key that it crouched for, and lands there when it said that it would.
  claim if old @hop is some(hop) {
    if @now < hop.lands_at {
      @hop == hop
    } else {
      @ensemble.paw(hop.kitten) == hop.key and @hop is none
    }
  }

  // No kitten moves without that warning, which lasts at least a second.
  claim every kitten: Kitten {
    @ensemble.paw(kitten) == (old @ensemble).paw(kitten)
      or (old @hop is some(hop) and hop.kitten == kitten and hop.lands_at <= @now)
  }

  claim if old @hop is none and @hop is some(hop) { hop.lands_at >= @now + 1000 }

  // Debts.

  // Between landings, all that time does to a voice is to end its debts as they run out, and to
  // silence it with the last of them.
  claim if not lands {
    every voice: Voice {
      has_soured((old @ensemble).part(voice), @ensemble.part(voice), @now)
    }
  }

  // A landing brings back every silent voice. Each voice that clashes with its key gets a debt with
  // the piece's whole time, whatever it owed before. Another gets one only if it was silent, and
  // comes back into a clash.
  claim if lands and old @hop is some(hop) {
    every voice: Voice {
      (before, after) = ((old @ensemble).part(voice), @ensemble.part(voice))
      open = before.deadlines().filter(due_at => due_at > @now)
      gains = after.deadlines() == open + [@now + @piece.debt_time]
      after.standing != :silent
        and if pitch.clashes(after.note, hop.key) {
          gains
        } else {
          after.deadlines() == open
            or (gains
              and before.standing != :clear
              and open.is_empty()
              and not @ensemble.fits(voice, after.note))
        }
    }
  }

  // Waiting never settles a debt, and never sours one early.
  claim every voice: Voice {
    every due_at in (old @ensemble).part(voice).deadlines() {
      if due_at > @now { @ensemble.part(voice).deadlines().has(due_at) }
    }
  }

  // Verdicts and purrs.

  spec missed = (old @ensemble).last_missed(old @now + tick)

  // Whether a voice is silent once this tick's debts have run out, before any landing.
  spec has_silence = any voice: Voice {
    before = (old @ensemble).part(voice)
    before.standing != :clear and every due_at in before.deadlines() { due_at <= old @now + tick }
  }

  // A landing that has had its whole time is spoiled by a voice that's silent, or by a debt that
  // runs out from then on, and by nothing else. Only a debt that runs out ends a streak, and only a
  // landing adds a verdict.
  spec kept = if has_silence {
    spoiled((old @score).verdicts, old @now + tick)
  } else if missed is some(due_at) {
    spoiled((old @score).verdicts, due_at)
  } else {
    (old @score).verdicts
  }

  claim @has_scored(
    if lands { kept + [Verdict.pending(@now + @piece.debt_time)] } else { kept },
    if missed is none { (old @score).streak } else { 0 },
    (old @score).purrs,
  )

  // Wishes.

  // Time grants nothing. A wish lasts until a kitten lands or the piece ends, and a kitten that
  // lands wishes from the third landing on, but not straight after a wish unless it's the last.
  claim @grants == old @grants
  claim if lands and old @hop is some(hop) {
    landing = @hops_made()
    may_wish = not @is_rehearsal
      and landing >= 3
      and ((old @wishful_landings).last() != landing - 1 or landing == @piece.hops)
    made = if may_wish { wish.of(hop.kitten, @ensemble) } else { none }
    (@is_over() or @wish == made)
      and @wishful_landings
        == if made is none { old @wishful_landings } else { old @wishful_landings + [landing] }
  } else {
    (@is_over() or @wish == old @wish) and @wishful_landings == old @wishful_landings
  }

  // The recording, and Oops.

  claim @has_recorded(old @recording, none)
  claim @way_back == if lands { none } else { old @way_back }

  @pass_time(tick)

  // This only shortens the prover's search.
  prove @score.verdicts == kept
    and @score.streak == if missed is none { (old @score).streak } else { 0 }
  match @hop {
    some(hop) => if @now >= hop.lands_at { @land() }
    none => if @hops_made() < @piece.hops and @now >= @hops_made() * @piece.hop_time { @crouch() }
  }

  @listen()
}

// Ends the debts that run out in this tick. One that leaves its voice playing is timed by its
// deadline, and not by the tick that notices it, so that a slow frame spoils no more landings than
// a quick one.
fn Game.pass_time(edit self, tick: Tick) {
  @now += tick
  missed = @ensemble.last_missed(@now)
  @ensemble.sour(@now)
  if @ensemble.has_silent_voice() {
    @score.sour(@now)
  } else if missed is some(due_at) {
    @score.sour(due_at)
  }
}
