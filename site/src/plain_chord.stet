// The three-note major and minor chords, which are what the kittens wish for.
import ./ensemble { Ensemble }
import ./pitch { Tone, all_tones, tone_name, tone_of }
import ./players { Sounding }

// `third` is in semitones above the root.
pub table Mood | emblem: Str | kind: Str | third: Size {
  sunny        | "sun"       | "major"   | 4
  moonlit      | "moon"      | "minor"   | 3
}

const fifth = 7

pub data PlainChord { root: Tone, mood: Mood }

pub fn PlainChord.words(self) -> Text { "{tone_name(@root)} {@mood.kind}" }

pub fn PlainChord.tones(self) -> [Tone; 3] {
  [@root, (@root + @mood.third) % 12, (@root + fifth) % 12]
}

// Whether all three voices are playing, and the notes are exactly the chord's, in any octaves.
pub fn PlainChord.is_heard_in(self, sounding: Sounding) -> Bool {
  played = sounding.notes().map(tone_of)
  not sounding.voices.has(none)
    and played.all(tone => @tones().has(tone))
    and @tones().all(tone => played.has(tone))
}

// The chord that's made, which takes three voices that owe nothing.
pub fn made_by(ensemble: Ensemble) -> PlainChord? {
  if not ensemble.is_in_harmony() { return none }
  sounding = ensemble.sounding()
  heard_in(sounding, :sunny) else heard_in(sounding, :moonlit)
}

pub fn heard_in(sounding: Sounding, mood: Mood) -> PlainChord? {
  all_tones.map(root => PlainChord { root, mood }).first_where(it => it.is_heard_in(sounding))
}
