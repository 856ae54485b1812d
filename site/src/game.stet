// One performance of a piece, as time passes. Times are in milliseconds from its start. This file
// has what's always true of a game, and its parts in game/ have each thing that can happen to one.
import random { Rng }
import ./advice
import ./ensemble { Ensemble, Move, has_soured }
import ./piece { Piece }
import ./pitch { Note }
import ./plain_chord { Mood, PlainChord }
import ./players { Kitten, Sounding, Voice }
import ./recording { Entry, is_playable }
import ./score { Score, Verdict, earnings, paid, spoiled, wish_earnings }
import ./stroll
import ./wish { Wish }

part game/hops, game/listening, game/moves, game/oops, game/time, game/wishes

pub type Game {
  pub readonly piece: Piece,
  pub readonly now: Int = 0,
  pub readonly ensemble: Ensemble = Ensemble(),
  pub readonly hop: Hop? = none,
  pub readonly score: Score = Score(),
  // Everything that has been heard, in order, with an entry for each change.
  pub readonly recording: List<Entry> = [Entry { sounding: Ensemble().sounding() }],
  // The wish that's open.
  pub readonly wish: Wish? = none,
  // The landings at which a kitten has wished.
  pub readonly wishful_landings: List<Int> = [],
  pub readonly grants: List<Grant> = [],
  // The move that would take back the last one. It's none while Oops is off.
  pub readonly way_back: Move? = none,
  is_rehearsal: Bool,
  rng: Rng,
}
  // Hops.
  // No kitten crouches for a key that clashes with the other's.
  claim if @hop is some(hop) { @ensemble.has_room_for(hop.kitten, hop.key) }
  // There are no more landings than the piece has hops.
  claim @score.verdicts.size + (if @hop is none { 0 } else { 1 }) <= @piece.hops

  // Debts.

  // No debt is open after its timer has ended, so none can be settled late.
  claim every voice: Voice {
    every due_at in @ensemble.part(voice).deadlines() { due_at > @now }
  }
  // A debt gets the piece's whole time, whatever starts it.
  claim every pub method {
    @piece == old @piece and every voice: Voice {
      every due_at in @ensemble.part(voice).deadlines() {
        (old @ensemble).part(voice).deadlines().has(due_at) or due_at == @now + @piece.debt_time
      }
    }
  }

  // Verdicts and purrs.

  // A landing only waits while a voice owes or is silent.
  claim every pub method {
    if @score.waiting() > 0 and not identical(self, old self) {
      any voice: Voice { @ensemble.part(voice).standing != :clear }
    }
  }
  // While a voice is silent there's no streak, and no landing waits beyond its time.
  claim if @ensemble.has_silent_voice() {
    @score.streak == 0 and every verdict in @score.verdicts {
      if verdict is :pending(due_at) { due_at > @now }
    }
  }
  // No landing goes sour before it has had the piece's whole time. It's given that at once, and
  // its deadline never changes.
  claim every pub method {
    every i, verdict in @score.verdicts {
      match (old @score).verdicts.get(i) {
        none => verdict == :intentional or verdict == :pending(@now + @piece.debt_time)
        some(:pending(due_at)) => verdict == :intentional
          or verdict == :pending(due_at)
          or (verdict == :sour and due_at <= @now)
        some(_) => true
      }
    }
  }
  // A landing is saved only if every voice that its key clashed with was settled in time. Each of
  // those gets a debt with the landing's own deadline (see `advance`). From then on the landing is
  // sour, or it waits for that debt, until the voice takes a small step to a note that fits.
  claim every pub method {
    every voice: Voice {
      (before, after) = ((old @ensemble).part(voice), @ensemble.part(voice))
      every i, verdict in (old @score).verdicts {
        if verdict is :pending(due_at) and before.deadlines().has(due_at) {
          @score.verdicts.get(i) == :sour
            or (@score.verdicts.get(i) == verdict and after.deadlines().has(due_at))
            or (@now < due_at
              and 1 <= (after.note - before.note).abs() <= 2
              and @ensemble.fits(voice, after.note))
        }
      }
    }
  }
  // Nothing is won while any voice owes or is silent, even if no clash can be heard.
  claim every pub method {
    if any voice: Voice { @ensemble.part(voice).standing != :clear } {
      @score.purrs == (old @score).purrs and every i, verdict in @score.verdicts {
        verdict != :intentional or (old @score).verdicts.get(i) == verdict
      }
    }
  }
  // Purrs are never taken back, and a landing's verdict is final.
  claim every pub method {
    @score.purrs >= (old @score).purrs and every i, verdict in (old @score).verdicts {
      verdict is :pending(_) or @score.verdicts.get(i) == verdict
    }
  }

  // Wishes.

  // No wish stays open with one of its chords made, or once its piece is over.
  claim if @wish is some(open) { open.granted_by(@ensemble) is none }
  claim every pub method {
    if @is_over() and not identical(self, old self) { @wish is none }
  }
  // No wish pays twice, and a rehearsal has none.
  claim @grants.size + (if @wish is none { 0 } else { 1 }) <= @wishful_landings.size
  claim if @is_rehearsal { @wishful_landings.is_empty() }

  // The recording.

  // No recording is ever taken for a damaged one.
  claim not @recording.is_empty() and @recording.all(is_playable)
  // The recording has a mark for each wish that was granted, in its mood, and no other.
  claim @recording.filter_map(entry => entry.mark) == @grants.map(grant => grant.chord.mood)

  // Oops.

  // Whenever Oops is on, it has somewhere to go, and no landing leaves it on.
  claim if @way_back is some(back) {
    back.voice.can_reach(back.to) and back.to != @ensemble.part(back.voice).note
  }
  claim every pub method {
    if @hops_made() != (old self).hops_made() { @way_back is none }
  }

// A rehearsal has no wishes.
pub fn Game.new(piece: Piece, seed: Int, is_rehearsal: Bool = false) -> Game {
  claim result.piece == piece and result.now == 0 and result.hop is none
  claim result.way_back is none
  claim result.ensemble == Ensemble() and result.score == Score()
  claim result.wish is none and result.wishful_landings.is_empty() and result.grants.is_empty()
  claim result.recording == [Entry { sounding: result.ensemble.sounding() }]

  Game { piece, is_rehearsal, rng: random.new(seed) }
}

pub fn Game.hops_made(self) -> Size { @score.verdicts.size }

// There are eight beats to a hop, counted from the first landing.
pub fn Game.beat(self) -> Int { (@now - @piece.crouch_time).floor_div(@piece.hop_time / 8) }

// The last chord is held for as long as a hop takes, and then until every debt is settled or sour
// and every landing has a verdict.
pub fn Game.is_over(self) -> Bool {
  claim if result {
    every voice: Voice { not @ensemble.part(voice).owes() }
  }

  claim if result { @score.verdicts.size == @piece.hops and @hop is none }
  claim if result {
    every verdict in @score.verdicts { verdict is :intentional | :sour }
  }

  @hops_made() >= @piece.hops
    and @now >= @piece.hops * @piece.hop_time + @piece.crouch_time
    and @ensemble.debtors().is_empty()
    and @score.waiting() == 0
}
