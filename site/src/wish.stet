// Which chords a kitten wishes for, and the ways to them. A way is a series of small steps, at most
// one for each voice, each to a note that fits. Its last step makes the chord, and no earlier one
// makes any plain chord.
import ./advice { Move }
import ./ensemble { Ensemble }
import ./pitch { Note, all_tones, tone_of }
import ./plain_chord { Mood, PlainChord, made_by }
import ./players { Kitten, Voice }

// That's a step for each voice.
const longest_way = 3

// The major chord comes before the minor.
pub data Wish { kitten: Kitten, chords: List<PlainChord> }

// What a kitten that has just landed wishes for.
pub fn of(kitten: Kitten, ensemble: Ensemble) -> Wish? {
  if made_by(ensemble) is not none { return none }
  chords = Mood.all.filter_map(mood => nearest(ensemble, mood))
  if chords.is_empty() { none } else { Wish { kitten, chords } }
}

// The chord with the shortest way. Ties go to the first root from C up to B.
fn nearest(ensemble: Ensemble, mood: Mood) -> PlainChord? {
  for length in 1..=longest_way {
    for root in all_tones {
      chord = PlainChord { root, mood }
      if not first_steps(ensemble, chord, length, Voice.all).is_empty() { return chord }
    }
  }

  none
}

// The chord that grants the wish, if one of its chords is made.
pub fn Wish.granted_by(self, ensemble: Ensemble) -> PlainChord? {
  made = try made_by(ensemble)
  if @chords.has(made) { made } else { none }
}

// A sun or a moon, on a step that leads toward `chord`.
pub data Sign { step: Move, chord: PlainChord }

// The first step of every shortest way to each of the chords, while all three voices are playing.
pub fn Wish.signs(self, ensemble: Ensemble) -> List<Sign> {
  if ensemble.has_silent_voice() { return [] }
  @chords.flat_map(chord => best_first_steps(ensemble, chord).map(step => Sign { step, chord }))
}

fn best_first_steps(ensemble: Ensemble, chord: PlainChord) -> List<Move> {
  for length in 1..=longest_way {
    steps = first_steps(ensemble, chord, length, Voice.all)
    if not steps.is_empty() { return steps }
  }

  []
}

// The steps that begin a way of just `length` steps, in which only the `free` voices move.
fn first_steps(ensemble: Ensemble, chord: PlainChord, length: Size, free: [Voice]) -> List<Move> {
  steps_onto(ensemble, chord, free).filter(step => {
    after = advice.imagine(copy ensemble, step.voice, step.to)
    others = free.filter(voice => voice != step.voice)
    match made_by(after) {
      some(made) => made == chord and length == 1
      none => length > 1 and not first_steps(after, chord, length - 1, others).is_empty()
    }
  })
}

// A voice gets only one step, so it's no use trying any that isn't to a note of the chord.
fn steps_onto(ensemble: Ensemble, chord: PlainChord, free: [Voice]) -> List<Move> {
  free
    .flat_map(voice => advice.fitting_steps(ensemble, voice).map(to => Move { voice, to }))
    .filter(step => chord.tones().has(tone_of(step.to)))
}
