// A recording is a list of entries, one for each change in what could be heard.
import ./ensemble { Ensemble }
import ./pitch
import ./plain_chord { Mood }
import ./players { Sounding, Voice }

// A chord in a recording. One that granted a wish has a sun or a moon for its `mark`.
pub data Entry { sounding: Sounding, mark: Mood? = none }

// Whether a game could have recorded this.
pub fn is_playable(entry: Entry) -> Bool {
  claim if result { entry.sounding.hides_no_clash() }

  chord = entry.sounding
  proof players.only_kittens_hide_a_clash(chord)
  Voice.all.all(voice => voice.can_reach(chord.voice(voice) else voice.lowest))
    and not (chord.paws is [some(miso), some(pepper)] and pitch.clashes(miso, pepper))
    and not (entry.mark is some(mood) and plain_chord.heard_in(chord, mood) is none)
}

// So no chord that a game plays is ever taken for damage.
pub proof fn every_ensemble_is_playable(ensemble: Ensemble) {
  claim is_playable(Entry { sounding: ensemble.sounding() })
}
