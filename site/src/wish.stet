// Which chords a kitten wishes for, and the ways to them. A way is a series of small steps, at most
// one for each voice, each to a note that fits. Its last step makes the chord, and no earlier one
// makes any plain chord.
import ./advice
import ./ensemble { Ensemble, Move }
import ./pitch { Tone }
import ./plain_chord { Mood, PlainChord, made_by }
import ./players { Kitten, Voice }

// That's a step for each voice.
const longest_way = 3

// The major chord comes before the minor.
pub data Wish { kitten: Kitten, chords: List<PlainChord> }

// Whether `step` begins a way of just `length` steps, in which only the `free` voices move.
spec fn begins_way(
  ensemble: Ensemble,
  step: Move,
  chord: PlainChord,
  length: Size,
  free: [Voice],
) -> Bool {
  decreases length
  claim if result { chord.has(step.to) }
  claim if result {
    every voice: Voice { free.has(voice) or chord.has(ensemble.part(voice).note) }
  }

  after = advice.imagine(ensemble, step.voice, step.to)
  others = free.filter(voice => voice != step.voice)
  free.has(step.voice)
    and step.voice.can_reach(step.to)
    and pitch.is_small_step(ensemble.part(step.voice).note, step.to)
    and ensemble.fits(step.voice, step.to)
    and match made_by(after) {
      some(made) => made == chord and length == 1
      none => length > 1 and any next: Move { begins_way(after, next, chord, length - 1, others) }
    }
}

spec fn has_way(ensemble: Ensemble, chord: PlainChord, length: Size) -> Bool {
  any step: Move { begins_way(ensemble, step, chord, length, Voice.all) }
}

// Whether `chord` has a way, and no other of its kind has a shorter one, or one as short and an
// earlier root.
spec fn is_nearest(ensemble: Ensemble, chord: PlainChord) -> Bool {
  any length in 1..=3 {
    has_way(ensemble, chord, Size(length)) and every root: Tone {
      every other in 1..=3 {
        if has_way(ensemble, PlainChord { ..chord, root }, Size(other)) {
          length < other or (length == other and chord.root <= root)
        }
      }
    }
  }
}

// What a kitten that has just landed wishes for.
pub fn of(kitten: Kitten, ensemble: Ensemble) -> Wish? {
  claim if result is some(wish) { wish.kitten == kitten and not wish.chords.is_empty() }
  claim every chord: PlainChord {
    (result is some(wish) and wish.chords.has(chord))
      == (made_by(ensemble) is none and is_nearest(ensemble, chord))
  }

  if made_by(ensemble) is not none { return none }
  chords = Mood.all.filter_map(mood => nearest(ensemble, mood))
  if chords.is_empty() { none } else { Wish { kitten, chords } }
}

// The chord with the shortest way. Ties go to the first root from C up to B.
fn nearest(ensemble: Ensemble, mood: Mood) -> PlainChord? {
  claim every chord: PlainChord {
    (result == chord) == (chord.mood == mood and is_nearest(ensemble, chord))
  }

  for length in 1..=longest_way {
    invariant every shorter in 1..length {
      every root: Tone {
        not has_way(ensemble, PlainChord { root, mood }, Size(shorter))
      }
    }

    for root in 0..12 {
      invariant every earlier: Tone {
        if earlier < root {
          not has_way(ensemble, PlainChord { root: earlier, mood }, length)
        }
      }

      chord = PlainChord { root, mood }
      if not first_steps(ensemble, chord, length, Voice.all).is_empty() { return chord }
    }
  }

  none
}

// The chord that grants the wish, if one of its chords is made.
pub fn Wish.granted_by(self, ensemble: Ensemble) -> PlainChord? {
  claim every chord: PlainChord {
    (result == chord) == (@chords.has(chord) and chord.is_made_by(ensemble))
  }

  made = try made_by(ensemble)
  if @chords.has(made) { made } else { none }
}

// A sun or a moon, on a step that leads toward `chord`.
pub data Sign { move: Move, chord: PlainChord }

// The first step of every shortest way to each of the chords, while all three voices are playing.
pub fn Wish.signs(self, ensemble: Ensemble) -> List<Sign> {
  claim every sign: Sign {
    result.has(sign)
      == (not ensemble.has_silent_voice()
        and @chords.has(sign.chord)
        and begins_shortest_way(ensemble, sign.move, sign.chord))
  }

  if ensemble.has_silent_voice() { return [] }
  @chords.flat_map(chord => best_first_steps(ensemble, chord).map(move => Sign { move, chord }))
}

spec fn begins_shortest_way(ensemble: Ensemble, step: Move, chord: PlainChord) -> Bool {
  any length in 1..=3 {
    begins_way(ensemble, step, chord, Size(length), Voice.all)
      and every shorter in 1..length { not has_way(ensemble, chord, Size(shorter)) }
  }
}

fn best_first_steps(ensemble: Ensemble, chord: PlainChord) -> List<Move> {
  claim every step: Move {
    result.has(step) == begins_shortest_way(ensemble, step, chord)
  }

  for length in 1..=longest_way {
    steps = first_steps(ensemble, chord, length, Voice.all)
    if not steps.is_empty() { return steps }
  }

  []
}

fn first_steps(ensemble: Ensemble, chord: PlainChord, length: Size, free: [Voice]) -> List<Move> {
  claim every step: Move {
    result.has(step) == begins_way(ensemble, step, chord, length, free)
  }

  candidates = free.flat_map(voice => steps_onto(ensemble, chord, voice))
  prove every step: Move {
    candidates.has(step)
      == (free.has(step.voice) and steps_onto(ensemble, chord, step.voice).has(step))
  }

  var steps = List<Move>()
  for at, step in candidates {
    invariant every it: Move {
      steps.has(it) == (candidates[..at].has(it) and begins_way(ensemble, it, chord, length, free))
    }

    after = advice.imagine(copy ensemble, step.voice, step.to)
    others = free.filter(voice => voice != step.voice)
    if made_by(after) is some(made) {
      if made == chord and length == 1 { steps.push(step) }
    } else if length > 1 {
      onward = first_steps(after, chord, length - 1, others)
      if onward.first() is some(next) {
        prove begins_way(after, next, chord, length - 1, others)
        steps.push(step)
      }
    }
  }

  steps
}

// A voice gets only one step, so it's no use trying any that isn't to a note of the chord.
fn steps_onto(ensemble: Ensemble, chord: PlainChord, voice: Voice) -> List<Move> {
  claim every step: Move {
    result.has(step)
      == (step.voice == voice
        and step.voice.can_reach(step.to)
        and ensemble.would_settle(step.voice, step.to)
        and chord.has(step.to))
  }

  advice.fitting_steps(ensemble, voice)
    .map(to => Move { voice, to })
    .filter(step => chord.has(step.to))
}

// Whether `chord` can be made in at most `steps` small steps, none of which starts a debt. This
// goes by what the moves do, and not by what a way is.
pub spec fn is_in_reach(ensemble: Ensemble, chord: PlainChord, steps: Size) -> Bool {
  decreases steps

  chord.is_made_by(ensemble)
    or (steps > 0 and any step: Move {
      after = advice.imagine(ensemble, step.voice, step.to)
      1 <= (step.to - ensemble.part(step.voice).note).abs() <= 2
        and (every voice: Voice {
          after.part(voice).standing == :clear or after.part(voice) == ensemble.part(voice)
        })
        and is_in_reach(after, chord, steps - 1)
    })
}

// No kitten asks for what can't be done.
pub proof fn every_offer_is_in_reach(kitten: Kitten, ensemble: Ensemble) {
  claim if of(kitten, ensemble) is some(wish) {
    every chord in wish.chords { is_in_reach(ensemble, chord, 3) }
  }

  prove every chord: PlainChord {
    every length in 1..=3 {
      if has_way(ensemble, chord, Size(length)) { is_in_reach(ensemble, chord, 3) }
    }
  } by {
    ways_are_safe(ensemble, chord, Size(length), Voice.all, 3)
  }
}

proof fn ways_are_safe(
  ensemble: Ensemble,
  chord: PlainChord,
  length: Size,
  free: [Voice],
  steps: Size,
) {
  require length <= steps
  decreases length
  claim every step: Move {
    if begins_way(ensemble, step, chord, length, free) { is_in_reach(ensemble, chord, steps) }
  }

  prove every step: Move {
    if begins_way(ensemble, step, chord, length, free) { is_in_reach(ensemble, chord, steps) }
  } by {
    after = advice.imagine(ensemble, step.voice, step.to)
    if length > 1 {
      ways_are_safe(after, chord, length - 1, free.filter(voice => voice != step.voice), steps - 1)
    }
  }
}
