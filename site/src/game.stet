// One performance of a piece, as time passes. Times are in milliseconds from its start.
import random { Rng }
import ./advice
import ./ensemble { Ensemble, Move, has_soured }
import ./piece { Piece }
import ./pitch { Note }
import ./plain_chord { Mood, PlainChord }
import ./players { Kitten, Sounding, Voice }
import ./recording { Entry, is_playable }
import ./score { Score, Verdict, earnings, paid, spoiled, wish_earnings }
import ./stroll
import ./wish { Wish }

// The most time that can pass at once. It's far less than any crouch or debt lasts.
pub const longest_tick = 250

pub type Tick = Int where 0 <= it <= longest_tick

// A hop that a kitten is crouching for.
pub data Hop { kitten: Kitten, key: Note, lands_at: Int }

// A wish that came true, at the time `at`.
pub data Grant { kitten: Kitten, chord: PlainChord, purrs: Int, at: Int }

// Landings are counted from 1.
const first_wishful_landing = 3

const delight_time = 2000

pub type Game {
  pub readonly piece: Piece,
  pub readonly now: Int = 0,
  pub readonly ensemble: Ensemble = Ensemble(),
  pub readonly hop: Hop? = none,
  pub readonly score: Score = Score(),
  // Everything that has been heard, in order, with an entry for each change.
  pub readonly recording: List<Entry> = [Entry { sounding: Ensemble().sounding() }],
  // The wish that's open.
  pub readonly wish: Wish? = none,
  // The landings at which a kitten has wished.
  pub readonly wishful_landings: List<Int> = [],
  pub readonly grants: List<Grant> = [],
  // The move that would take back the last one. It's none while Oops is off.
  pub readonly way_back: Move? = none,
  is_rehearsal: Bool,
  rng: Rng,
}
  // Hops.
  // No kitten crouches for a key that clashes with the other's.
  claim if @hop is some(hop) { @ensemble.has_room_for(hop.kitten, hop.key) }
  // There are no more landings than the piece has hops.
  claim @score.verdicts.size + (if @hop is none { 0 } else { 1 }) <= @piece.hops

  // Debts.

  // No debt is open after its timer has ended, so none can be settled late.
  claim every voice: Voice {
    every due_at in @ensemble.part(voice).deadlines() { due_at > @now }
  }
  // A debt gets the piece's whole time, whatever starts it.
  claim every pub method {
    @piece == old @piece and every voice: Voice {
      every due_at in @ensemble.part(voice).deadlines() {
        (old @ensemble).part(voice).deadlines().has(due_at) or due_at == @now + @piece.debt_time
      }
    }
  }

  // Verdicts and purrs.

  // A landing only waits while a voice owes or is silent.
  claim every pub method {
    if @score.waiting() > 0 and not identical(self, old self) {
      any voice: Voice { @ensemble.part(voice).standing != :clear }
    }
  }
  // While a voice is silent there's no streak, and no landing waits beyond its time.
  claim if @ensemble.has_silent_voice() {
    @score.streak == 0 and every verdict in @score.verdicts {
      if verdict is :pending(due_at) { due_at > @now }
    }
  }
  // No landing goes sour before it has had the piece's whole time. It's given that at once, and
  // its deadline never changes.
  claim every pub method {
    every i, verdict in @score.verdicts {
      match (old @score).verdicts.get(i) {
        none => verdict == :intentional or verdict == :pending(@now + @piece.debt_time)
        some(:pending(due_at)) => verdict == :intentional
          or verdict == :pending(due_at)
          or (verdict == :sour and due_at <= @now)
        some(_) => true
      }
    }
  }
  // A landing is saved only if every voice that its key clashed with was settled in time. Each of
  // those gets a debt with the landing's own deadline (see `advance`). From then on the landing is
  // sour, or it waits for that debt, until the voice takes a small step to a note that fits.
  claim every pub method {
    every voice: Voice {
      (before, after) = ((old @ensemble).part(voice), @ensemble.part(voice))
      every i, verdict in (old @score).verdicts {
        if verdict is :pending(due_at) and before.deadlines().has(due_at) {
          @score.verdicts.get(i) == :sour
            or (@score.verdicts.get(i) == verdict and after.deadlines().has(due_at))
            or (@now < due_at
              and 1 <= (after.note - before.note).abs() <= 2
              and @ensemble.fits(voice, after.note))
        }
      }
    }
  }
  // Nothing is won while any voice owes or is silent, even if no clash can be heard.
  claim every pub method {
    if any voice: Voice { @ensemble.part(voice).standing != :clear } {
      @score.purrs == (old @score).purrs and every i, verdict in @score.verdicts {
        verdict != :intentional or (old @score).verdicts.get(i) == verdict
      }
    }
  }
  // Purrs are never taken back, and a landing's verdict is final.
  claim every pub method {
    @score.purrs >= (old @score).purrs and every i, verdict in (old @score).verdicts {
      verdict is :pending(_) or @score.verdicts.get(i) == verdict
    }
  }

  // Wishes.

  // No wish stays open with one of its chords made, or once its piece is over.
  claim if @wish is some(open) { open.granted_by(@ensemble) is none }
  claim every pub method {
    if @is_over() and not identical(self, old self) { @wish is none }
  }
  // No wish pays twice, and a rehearsal has none.
  claim @grants.size + (if @wish is none { 0 } else { 1 }) <= @wishful_landings.size
  claim if @is_rehearsal { @wishful_landings.is_empty() }

  // The recording.

  // No recording is ever taken for a damaged one.
  claim not @recording.is_empty() and @recording.all(is_playable)
  // The recording has a mark for each wish that was granted, in its mood, and no other.
  claim @recording.filter_map(entry => entry.mark) == @grants.map(grant => grant.chord.mood)

  // Oops.

  // Whenever Oops is on, it has somewhere to go, and no landing leaves it on.
  claim if @way_back is some(back) {
    back.voice.can_reach(back.to) and back.to != @ensemble.part(back.voice).note
  }
  claim every pub method {
    if @hops_made() != (old self).hops_made() { @way_back is none }
  }

// A rehearsal has no wishes.
pub fn Game.new(piece: Piece, seed: Int, is_rehearsal: Bool = false) -> Game {
  claim result.piece == piece and result.now == 0 and result.hop is none
  claim result.way_back is none
  claim result.ensemble == Ensemble() and result.score == Score()
  claim result.wish is none and result.wishful_landings.is_empty() and result.grants.is_empty()
  claim result.recording == [Entry { sounding: result.ensemble.sounding() }]

  Game { piece, is_rehearsal, rng: random.new(seed) }
}

pub fn Game.hops_made(self) -> Size { @score.verdicts.size }

// There are eight beats to a hop, counted from the first landing.
pub fn Game.beat(self) -> Int { (@now - @piece.crouch_time).floor_div(@piece.hop_time / 8) }

// The last chord is held for as long as a hop takes, and then until every debt is settled or sour
// and every landing has a verdict.
pub fn Game.is_over(self) -> Bool {
  claim if result {
    every voice: Voice { not @ensemble.part(voice).owes() }
  }

  claim if result { @score.verdicts.size == @piece.hops and @hop is none }
  claim if result {
    every verdict in @score.verdicts { verdict is :intentional | :sour }
  }

  @hops_made() >= @piece.hops
    and @now >= @piece.hops * @piece.hop_time + @piece.crouch_time
    and @ensemble.debtors().is_empty()
    and @score.waiting() == 0
}

// The wish that has just been granted, for as long as its kitten is delighted.
pub fn Game.delight(self) -> Grant? {
  latest = try @grants.last()
  if @now < latest.at + delight_time { latest } else { none }
}

// Whether a kitten is crouching for a key that would clash with this voice.
pub fn Game.is_threatened(self, voice: Voice) -> Bool {
  @hop is some(hop) and pitch.clashes(hop.key, @ensemble.part(voice).note)
}

// Of the voices that are playing, those that are warned are just the ones that the landing would
// give a debt, whether or not they have one already.
pub proof fn warnings_come_true(game: Game, voice: Voice) {
  claim if game.ensemble.part(voice).standing != :silent {
    game.is_threatened(voice)
      == (game.hop is some(hop)
        and advice.imagine_landing(game.ensemble, hop.kitten, hop.key).part(voice).deadlines().size
          > game.ensemble.part(voice).deadlines().size)
  }
}

pub fn Game.move(edit self, voice: Voice, to: Note) {
  spec before = (old @ensemble).part(voice)
  claim if voice.can_reach(to) { @ensemble.part(voice).note == to }
  claim if not voice.can_reach(to) { identical(self, old self) }
  claim every kitten: Kitten { @ensemble.paw(kitten) == (old @ensemble).paw(kitten) }
  claim every other: Voice {
    other == voice or @ensemble.part(other) == (old @ensemble).part(other)
  }

  claim @hop == old @hop and @now == old @now

  // Debts.

  claim if before.owes() {
    (@ensemble.part(voice).standing == :clear)
      == (voice.can_reach(to)
        and 1 <= (to - before.note).abs() <= 2
        and (old @ensemble).fits(voice, to))
  }

  claim if before.owes() and @ensemble.part(voice).standing != :clear {
    @ensemble.part(voice).standing == before.standing
  }

  // A voice that didn't owe is put in debt by just the moves that clash. One that's playing is
  // never the worse for staying where it is.
  spec stays = before.standing != :silent and to == before.note
  claim if stays { @ensemble.part(voice) == before }
  claim if voice.can_reach(to) and not before.owes() and not stays {
    @ensemble.part(voice).standing
      == if (old @ensemble).fits(voice, to) { :clear } else { :owing([@now + @piece.debt_time]) }
  }

  // Verdicts and purrs.

  claim if voice.can_reach(to) {
    @has_scored(
      (old @score).verdicts,
      (old @score).streak,
      (old @score).purrs + @grants[(old @grants).size..].sum(grant => grant.purrs),
    )
  }

  // Wishes.

  // A move grants the open wish if, and only if, one of its chords is then made. That closes it,
  // and pays by the streak as it stands once the waiting landings are paid for.
  claim if old @wish is some(open) and open.granted_by(@ensemble) is some(chord) {
    @wish is none
      and @grants.size == (old @grants).size + 1
      and (old @grants).is_prefix_of(@grants)
      and @grants.last() is some(grant)
      and grant.kitten == open.kitten
      and grant.chord == chord
      and @ensemble.sounding() != (old @ensemble).sounding()
      and grant.purrs == wish_earnings(@score.streak, @hops_made() == @piece.hops)
  } else {
    @grants == old @grants and (@is_over() or @wish == old @wish)
  }

  claim @wishful_landings == old @wishful_landings

  // The recording, and Oops.

  claim if voice.can_reach(to) {
    @has_recorded(old @recording, (old @wish)?.granted_by(@ensemble)?.mood)
  }

  // The last move is the latest that changed a note, however far it went.
  claim if @ensemble.part(voice).note == before.note {
    @way_back == old @way_back
  } else {
    @way_back == Move { voice, to: before.note }
  }

  if not voice.can_reach(to) { return }
  from = @ensemble.part(voice).note
  if to != from { @way_back = Move { voice, to: from } }
  @ensemble.move(voice, to, @now + @piece.debt_time)
  granted = close_if_granted(edit @wish, @ensemble)
  @listen(granted: granted)
}

// The way back is a move like any other, so it's no way round a debt. But it can't be taken back.
pub fn Game.take_back(edit self) {
  claim if old @way_back is some(back) {
    identical(self, Game { ..(old self).after_move(back), way_back: none })
  } else {
    identical(self, old self)
  }

  // The voice is heard where it came from, everyone else carries on, and there's no second press.
  claim every voice: Voice {
    if old @way_back is some(back) and back.voice == voice {
      @ensemble.part(voice).sound() == back.to
    } else {
      @ensemble.part(voice) == (old @ensemble).part(voice)
    }
  }

  claim every kitten: Kitten { @ensemble.paw(kitten) == (old @ensemble).paw(kitten) }
  claim @hop == old @hop and @now == old @now and @way_back is none

  // No debt is lost except by a small step to a note that fits.
  claim every voice: Voice {
    (before, after) = ((old @ensemble).part(voice), @ensemble.part(voice))
    if before.owes() and after.standing != before.standing {
      1 <= (after.note - before.note).abs() <= 2 and (old @ensemble).fits(voice, after.note)
    }
  }

  back = copy @way_back else return
  @move(back.voice, back.to)
  @way_back = none
}

spec fn Game.after_move(self, move: Move) -> Game {
  var moved = self
  moved.move(move.voice, move.to)
  moved
}

pub fn Game.advance(edit self, tick: Tick) {
  spec lands = old @hop is some(hop) and hop.lands_at <= old @now + tick
  claim @now == old @now + tick

  // No voice moves by itself.
  claim every voice: Voice {
    @ensemble.part(voice).note == (old @ensemble).part(voice).note
  }

  // Hops.

  // A kitten keeps to the key that it crouched for, and lands there when it said that it would.
  claim if old @hop is some(hop) {
    if @now < hop.lands_at {
      @hop == hop
    } else {
      @ensemble.paw(hop.kitten) == hop.key and @hop is none
    }
  }

  // No kitten moves without that warning, which lasts at least a second.
  claim every kitten: Kitten {
    @ensemble.paw(kitten) == (old @ensemble).paw(kitten)
      or (old @hop is some(hop) and hop.kitten == kitten and hop.lands_at <= @now)
  }

  claim if old @hop is none and @hop is some(hop) { hop.lands_at >= @now + 1000 }

  // Debts.

  // Between landings, all that time does to a voice is to end its debts as they run out, and to
  // silence it with the last of them.
  claim if not lands {
    every voice: Voice {
      has_soured((old @ensemble).part(voice), @ensemble.part(voice), @now)
    }
  }

  // A landing brings back every silent voice. Each voice that clashes with its key gets a debt with
  // the piece's whole time, whatever it owed before. Another gets one only if it was silent, and
  // comes back into a clash.
  claim if lands and old @hop is some(hop) {
    every voice: Voice {
      (before, after) = ((old @ensemble).part(voice), @ensemble.part(voice))
      open = before.deadlines().filter(due_at => due_at > @now)
      gains = after.deadlines() == open + [@now + @piece.debt_time]
      after.standing != :silent
        and if pitch.clashes(after.note, hop.key) {
          gains
        } else {
          after.deadlines() == open
            or (gains
              and before.standing != :clear
              and open.is_empty()
              and not @ensemble.fits(voice, after.note))
        }
    }
  }

  // Waiting never settles a debt, and never sours one early.
  claim every voice: Voice {
    every due_at in (old @ensemble).part(voice).deadlines() {
      if due_at > @now { @ensemble.part(voice).deadlines().has(due_at) }
    }
  }

  // Verdicts and purrs.

  spec missed = (old @ensemble).last_missed(old @now + tick)

  // Whether a voice is silent once this tick's debts have run out, before any landing.
  spec has_silence = any voice: Voice {
    before = (old @ensemble).part(voice)
    before.standing != :clear and every due_at in before.deadlines() { due_at <= old @now + tick }
  }

  // A landing that has had its whole time is spoiled by a voice that's silent, or by a debt that
  // runs out from then on, and by nothing else. Only a debt that runs out ends a streak, and only a
  // landing adds a verdict.
  spec kept = if has_silence {
    spoiled((old @score).verdicts, old @now + tick)
  } else if missed is some(due_at) {
    spoiled((old @score).verdicts, due_at)
  } else {
    (old @score).verdicts
  }

  claim @has_scored(
    if lands { kept + [Verdict.pending(@now + @piece.debt_time)] } else { kept },
    if missed is none { (old @score).streak } else { 0 },
    (old @score).purrs,
  )

  // Wishes.

  // Time grants nothing. A wish lasts until a kitten lands or the piece ends, and a kitten that
  // lands wishes from the third landing on, but not straight after a wish unless it's the last.
  claim @grants == old @grants
  claim if lands and old @hop is some(hop) {
    landing = @hops_made()
    may_wish = not @is_rehearsal
      and landing >= 3
      and ((old @wishful_landings).last() != landing - 1 or landing == @piece.hops)
    made = if may_wish { wish.of(hop.kitten, @ensemble) } else { none }
    (@is_over() or @wish == made)
      and @wishful_landings
        == if made is none { old @wishful_landings } else { old @wishful_landings + [landing] }
  } else {
    (@is_over() or @wish == old @wish) and @wishful_landings == old @wishful_landings
  }

  // The recording, and Oops.

  claim @has_recorded(old @recording, none)
  claim @way_back == if lands { none } else { old @way_back }

  @pass_time(tick)

  // This only shortens the prover's search.
  prove @score.verdicts == kept
    and @score.streak == if missed is none { (old @score).streak } else { 0 }
  match @hop {
    some(hop) => if @now >= hop.lands_at { @land() }
    none => if @hops_made() < @piece.hops and @now >= @hops_made() * @piece.hop_time { @crouch() }
  }

  @listen()
}

// Ends the debts that run out in this tick. One that leaves its voice playing is timed by its
// deadline, and not by the tick that notices it, so that a slow frame spoils no more landings than
// a quick one.
fn Game.pass_time(edit self, tick: Tick) {
  @now += tick
  missed = @ensemble.last_missed(@now)
  @ensemble.sour(@now)
  if @ensemble.has_silent_voice() {
    @score.sour(@now)
  } else if missed is some(due_at) {
    @score.sour(due_at)
  }
}

// Scores and records whatever is sounding now, along with any wish that it has `granted`.
fn Game.listen(edit self, granted: Granted? = none) {
  proved require if granted is some(it) {
    it.chord.is_made_by(@ensemble) and @wish is none and @grants.size < @wishful_landings.size
  }

  // The waiting landings are paid for first, since they may raise the wish's multiplier.
  sounding = @ensemble.sounding()
  if @ensemble.is_in_harmony() { @score.resolve(sounding.tone_count()) }
  if granted is some(Granted { kitten, chord }) {
    purrs = @score.pay_for_wish(is_last: @score.verdicts.size == @piece.hops)
    @grants.push(Grant { kitten, chord, purrs, at: @now })
  }

  if granted is not none or @recording.last()?.sounding != sounding {
    @recording.push(Entry { sounding, mark: granted?.chord.mood })
  }

  if @is_over() { @wish = none }
}

// A wish that has been granted, and is yet to be paid for.
data Granted { kitten: Kitten, chord: PlainChord }

// Closes the wish if one of its chords is made. This isn't left to `listen`, since no method may be
// handed a Game in which such a wish is still open.
fn close_if_granted(edit open: Wish?, ensemble: Ensemble) -> Granted? {
  granted = Granted { kitten: try open?.kitten, chord: try open?.granted_by(ensemble) }
  open = none
  granted
}

// Whether the score is the one given, with its waiting landings paid for if, and only if, all three
// voices are playing and none owes.
spec fn Game.has_scored(self, verdicts: [Verdict], streak: Int, purrs: Int) -> Bool {
  waiting = verdicts.count(verdict => verdict is :pending(_))
  if every voice: Voice { @ensemble.part(voice).standing == :clear } {
    @score.verdicts == paid(verdicts)
      and @score.streak == streak + waiting
      and @score.purrs == purrs + earnings(streak, waiting, @ensemble.sounding().tone_count())
  } else {
    @score.verdicts == verdicts and @score.streak == streak and @score.purrs == purrs
  }
}

// Whether the recording has kept what it had, and has gained what's sounding if that's a change.
// A chord with a `mark` always is one (see `move`).
spec fn Game.has_recorded(self, before: [Entry], mark: Mood?) -> Bool {
  sounding = @ensemble.sounding()
  if before.last()?.sounding == sounding and mark is none {
    @recording == before
  } else {
    @recording == before + [Entry { sounding, mark }]
  }
}

fn Game.crouch(edit self) {
  proved require @hops_made() < @piece.hops

  // After Miso's solo they take turns.
  turn = @hops_made() - @piece.solo_hops
  kitten: Kitten = if turn >= 0 and turn % 2 == 0 { :pepper } else { :miso }
  key = stroll.choose_key(@ensemble, kitten, @piece.mischief, edit @rng)
  @hop = Hop { kitten, key, lands_at: @now + @piece.crouch_time }
}

fn Game.land(edit self) {
  hop = @hop else return
  @hop = none
  @wish = none
  @way_back = none
  due_at = @now + @piece.debt_time
  @ensemble.land(hop.kitten, hop.key, due_at)
  @score.add_landing(due_at)
  if @is_time_to_wish() and wish.of(hop.kitten, @ensemble) is some(made) {
    @wishful_landings.push(@hops_made())
    @wish = made
  }
}

// The landing after a wish has none, unless it's the last.
fn Game.is_time_to_wish(self) -> Bool {
  landing = @hops_made()
  not @is_rehearsal
    and landing >= first_wishful_landing
    and (@wishful_landings.last() != landing - 1 or landing == @piece.hops)
}
