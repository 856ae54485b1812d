// The three-note major and minor chords, which are what the kittens wish for.
import ./ensemble { Ensemble }
import ./pitch { Tone, all_tones, tone_name, tone_of }
import ./players { Sounding, Voice }

// `third` is in semitones above the root.
pub table Mood | emblem: Str | kind: Str | third: Size {
  sunny        | "sun"       | "major"   | 4
  moonlit      | "moon"      | "minor"   | 3
}

const fifth = 7

pub data PlainChord { root: Tone, mood: Mood }

pub fn PlainChord.words(self) -> Text { "{tone_name(@root)} {@mood.kind}" }

pub fn PlainChord.tones(self) -> [Tone; 3] {
  [@root, (@root + @mood.third) % 12, (@root + fifth) % 12]
}

// In any octave.
pub fn PlainChord.has(self, note: Size) -> Bool {
  // The intervals are written out, so that the table above is checked too.
  spec above = (note + 12 - @root) % 12
  claim result == (above == 0 or above == 7 or above == if @mood == :sunny { 4 } else { 3 })

  @tones().has(note % 12)
}

// Whether all three voices are playing, and the notes are exactly the chord's, in any octaves.
pub fn PlainChord.is_heard_in(self, sounding: Sounding) -> Bool {
  claim result
    == ((every voice: Voice { sounding.voice(voice) is not none }) and every tone: Tone {
      @has(tone) == sounding.notes().any(note => note % 12 == tone)
    })

  played = sounding.notes().map(tone_of)
  not sounding.voices.has(none)
    and played.all(tone => @tones().has(tone))
    and @tones().all(tone => played.has(tone))
}

pub spec fn PlainChord.is_made_by(self, ensemble: Ensemble) -> Bool {
  claim if result {
    every voice: Voice { @has(ensemble.part(voice).note) }
  }

  (every voice: Voice { ensemble.part(voice).standing == :clear })
    and @is_heard_in(ensemble.sounding())
}

// The chord that's made, which takes three voices that owe nothing.
pub fn made_by(ensemble: Ensemble) -> PlainChord? {
  claim every chord: PlainChord { (result == chord) == chord.is_made_by(ensemble) }

  if not ensemble.is_in_harmony() { return none }

  // No two plain chords have the same notes.
  prove every a: PlainChord {
    every b: PlainChord {
      a == b or any tone in a.tones() { not b.has(tone) }
    }
  }

  sounding = ensemble.sounding()
  heard_in(sounding, :sunny) else heard_in(sounding, :moonlit)
}

pub fn heard_in(sounding: Sounding, mood: Mood) -> PlainChord? {
  claim if result is some(chord) { chord.mood == mood and chord.is_heard_in(sounding) }
  claim every chord: PlainChord {
    if chord.mood == mood and chord.is_heard_in(sounding) { result is not none }
  }

  all_tones.map(root => PlainChord { root, mood }).first_where(it => it.is_heard_in(sounding))
}
