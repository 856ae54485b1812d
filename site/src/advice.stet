// Finds ways out of debt, for the hints and for the kittens' sense of fair play.
import ./ensemble { Ensemble, Move }
import ./pitch { Note, distance }
import ./players { Kitten, Voice }

// The notes to which a voice could step to settle its debt, from the lowest up.
pub fn ways_out(ensemble: Ensemble, voice: Voice) -> List<Note> {
  claim every note: Note {
    result.has(note)
      == (ensemble.part(voice).owes()
        and voice.can_reach(note)
        and ensemble.would_settle(voice, note))
  }

  if ensemble.part(voice).owes() { fitting_steps(ensemble, voice) } else { [] }
}

// The notes that fit, one or two semitones from a voice's own, from the lowest up.
pub fn fitting_steps(ensemble: Ensemble, voice: Voice) -> List<Note> {
  claim every note: Note {
    result.has(note) == (voice.can_reach(note) and ensemble.would_settle(voice, note))
  }

  from = ensemble.part(voice).note
  [from - 2, from - 1, from + 1, from + 2]
    .filter_map(note => Note.of(note))
    .filter(note => voice.can_reach(note) and ensemble.would_settle(voice, note))
}

// The ensemble as it would be after a move. It's only imagined, so its deadline doesn't matter.
pub fn imagine(take ensemble: Ensemble, voice: Voice, to: Note) -> Ensemble {
  if voice.can_reach(to) { ensemble.move(voice, to, 0) }
  ensemble
}

pub fn imagine_landing(take ensemble: Ensemble, kitten: Kitten, key: Note) -> Ensemble {
  if ensemble.has_room_for(kitten, key) { ensemble.land(kitten, key, 0) }
  ensemble
}

pub table Outlook | words: Str {
  settles         | "Settles it"
  too_far         | "Too far to settle it"
  still_owes      | "Still owes"
  clashes         | "Clashes"
  fits            | "Fits"
}

// What would come of a move.
pub fn outlook(ensemble: Ensemble, voice: Voice, to: Note) -> Outlook {
  // What's promised before a move is what the move does.
  claim if voice.can_reach(to) {
    after = imagine(ensemble, voice, to)
    (result is :settles | :fits)
        == (after.part(voice).standing == :clear and ensemble.fits(voice, to))
      and (result == :settles) == (ensemble.part(voice).owes() and not after.part(voice).owes())
  }

  claim (result == :clashes) == not ensemble.fits(voice, to)
  claim (result == :too_far)
    == (ensemble.part(voice).owes()
      and ensemble.fits(voice, to)
      and (to - ensemble.part(voice).note).abs() > 2)

  part = ensemble.part(voice)
  if not ensemble.fits(voice, to) { return :clashes }
  if not part.owes() { return :fits }
  if ensemble.would_settle(voice, to) { return :settles }
  if to == part.note { :still_owes } else { :too_far }
}

// Whether one step each, taken in some order, would settle every debt.
pub fn can_be_untangled(ensemble: Ensemble) -> Bool {
  debtors = ensemble.debtors()
  debtors.is_empty() or debtors.any(voice => {
    ways_out(ensemble, voice).any(note => can_be_untangled(imagine(copy ensemble, voice, note)))
  })
}

// When there are debts and no step would settle any of them, this is the shortest move that opens a
// way out without starting another debt.
pub fn detour(ensemble: Ensemble) -> Move? {
  debts = ensemble.debtors().size
  if debts == 0 or has_way_out(ensemble) { return none }
  every_move()
    .filter(move => {
      after = imagine(copy ensemble, move.voice, move.to)
      after.debtors().size == debts and has_way_out(after)
    })
    .min_by(move => distance(ensemble.part(move.voice).note, move.to))
}

// A step that settles a debt, or else a detour.
pub fn next_move(ensemble: Ensemble) -> Move? {
  settling_steps(ensemble).first() else detour(ensemble)
}

fn settling_steps(ensemble: Ensemble) -> List<Move> {
  Voice.all.flat_map(voice => ways_out(ensemble, voice).map(to => Move { voice, to }))
}

fn has_way_out(ensemble: Ensemble) -> Bool { not settling_steps(ensemble).is_empty() }

fn every_move() -> List<Move> {
  Voice.all.flat_map(voice => voice.notes().map(to => Move { voice, to }))
}
