// Where a kitten feels like going next.
import random { Rng }
import ./advice
import ./ensemble { Ensemble }
import ./pitch { Note, distance }
import ./players { Kitten }

// Closer than this, in semitones, the kittens would be standing on each other.
const personal_space = 5

// Any key will do that doesn't clash with the other kitten, though some are far likelier.
pub fn choose_key(ensemble: Ensemble, kitten: Kitten, mischief: Int, edit rng: Rng) -> Note {
  claim ensemble.has_room_for(kitten, result)

  keys = pitch.keys.filter(key => ensemble.has_room_for(kitten, key))
  appeals = keys.map(key => appeal(ensemble, kitten, key, mischief))
  keys[rng.weighted(appeals) else panic("some key always appeals")]
}

fn appeal(ensemble: Ensemble, kitten: Kitten, key: Note, mischief: Int) -> F64 {
  if ensemble.paw(kitten) == key { return 0.0 }
  if ensemble.paw(kitten.other()) is some(other) and distance(key, other) < personal_space {
    return 0.0
  }

  after = advice.imagine_landing(ensemble, kitten, key)
  tunefulness(kitten, ensemble.paw(kitten), key) * fun(ensemble, after, mischief)
}

// Kittens like short hops, white keys and their own end of the piano, which makes a sort of tune.
fn tunefulness(kitten: Kitten, from: Note?, key: Note) -> F64 {
  home: Note = if kitten == :miso { 74 } else { 57 }
  falloff(distance(from else home, key), 5.0) * falloff(distance(home, key), 8.0)
    * (if pitch.is_black(key) { 0.4 } else { 1.0 })
}

fn falloff(semitones: Int, reach: F64) -> F64 { 1.0 / (1.0 + (F64(semitones) / reach).pow(4.0)) }

// They like to cause a little trouble, and nearly always trouble that small steps can put right.
fn fun(before: Ensemble, after: Ensemble, mischief: Int) -> F64 {
  debts = after.debtors().size - before.debtors().size
  if debts > mischief or not advice.can_be_untangled(after) { return 0.000001 }
  if debts == 0 { 0.05 } else { 1.0 }
}
