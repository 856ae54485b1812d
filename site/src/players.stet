// Who is playing, and what can be heard from them at one instant.
import ./pitch { Note, keys }

// The three accompanying voices, from the highest to the lowest, with the notes each can reach.
pub table Voice | title: Str | lowest: Note | highest: Note {
  clarinet      | "Clarinet" | 64           | 84
  horn          | "Horn"     | 55           | 75
  cello         | "Cello"    | 48           | 68
}

pub fn Voice.can_reach(self, note: Int) -> Bool { @lowest <= note <= @highest }

// A move that's out of reach is ignored, so this keeps any stop on a rail from being a dead one.
claim every voice: Voice {
  every note in voice.lowest..=voice.highest { voice.can_reach(note) }
}

pub fn Voice.notes(self) -> List<Note> { keys.filter(note => @can_reach(note)) }

pub table Kitten | title: Str {
  miso           | "Miso"
  pepper         | "Pepper"
}

pub fn Kitten.other(self) -> Kitten {
  if self == :miso { :pepper } else { :miso }
}

// The note of each voice and each kitten, or none for one that's silent.
pub data Sounding { voices: [Note?; 3] = [none; 3], paws: [Note?; 2] = [none; 2] }

pub fn Sounding.voice(self, voice: Voice) -> Note? { @voices[Int(voice)] }

pub fn Sounding.paw(self, kitten: Kitten) -> Note? { @paws[Int(kitten)] }

pub fn Sounding.notes(self) -> List<Note> {
  claim every note: Note { result.has(note) == (@voices.has(note) or @paws.has(note)) }

  [@voices[0], @voices[1], @voices[2], @paws[0], @paws[1]].filter_map(note => note)
}

// How many different notes there are, where notes an octave apart count as one.
pub fn Sounding.tone_count(self) -> Size {
  claim result == range_list(0, 12).count(tone => @notes().any(note => note % 12 == tone))

  played = @notes().map(pitch.tone_of)
  pitch.all_tones.count(tone => played.has(tone))
}

pub type Player = voice(Voice) | kitten(Kitten)

pub const everyone: List<Player> =
  Kitten.all.map(kitten => Player.kitten(kitten)) + Voice.all.map(voice => Player.voice(voice))

pub fn Sounding.of(self, player: Player) -> Note? {
  claim every voice: Voice {
    if player == :voice(voice) { result == @voice(voice) }
  }

  claim every kitten: Kitten {
    if player == :kitten(kitten) { result == @paw(kitten) }
  }

  match player {
    :voice(voice) => @voice(voice)
    :kitten(kitten) => @paw(kitten)
  }
}

pub fn Player.title(self) -> Text {
  match self {
    :voice(voice) => "the {voice.name}"
    :kitten(kitten) => kitten.title
  }
}

pub fn Player.name(self) -> Text {
  match self {
    :voice(voice) => voice.name
    :kitten(kitten) => kitten.name
  }
}

pub data Clash { voice: Voice, note: Note, other: Player, other_note: Note }

pub fn Clash.semitones(self) -> Int {
  claim min(@note, @other_note) + result == max(@note, @other_note)

  pitch.distance(@note, @other_note)
}

spec fn Sounding.is_heard(self, clash: Clash) -> Bool {
  @voice(clash.voice) == clash.note
    and @of(clash.other) == clash.other_note
    and pitch.clashes(clash.note, clash.other_note)
}

// Who a voice clashes with, with the kittens first.
pub fn Sounding.clashes_of(self, voice: Voice) -> List<Clash> {
  claim every clash: Clash {
    result.has(clash) == (clash.voice == voice and @is_heard(clash))
  }

  note = @voice(voice) else return []
  everyone
    .filter_map(other => @of(other).map(other_note => Clash { voice, note, other, other_note }))
    .filter(clash => pitch.clashes(clash.note, clash.other_note))
}

// Every clash that a voice is in, once. One between two voices is listed under the higher voice.
pub fn Sounding.clashes(self) -> List<Clash> {
  claim every clash: Clash {
    result.has(clash)
      == (@is_heard(clash) and if clash.other is :voice(other) { Int(clash.voice) < Int(other) })
  }

  Voice.all
    .flat_map(voice => @clashes_of(voice))
    .filter(clash => not (clash.other is :voice(other) and Int(other) < Int(clash.voice)))
}

// Whether the chord has a clash listed whenever any two of its notes clash, whoever plays them.
pub spec fn Sounding.hides_no_clash(self) -> Bool {
  every a in @notes() {
    every b in @notes() {
      if pitch.clashes(a, b) { not @clashes().is_empty() }
    }
  }
}

pub proof fn only_kittens_hide_a_clash(chord: Sounding) {
  claim chord.hides_no_clash()
    or (chord.paws is [some(miso), some(pepper)] and pitch.clashes(miso, pepper))

  prove every a: Note {
    every b: Note {
      if chord.voices.has(a) and chord.notes().has(b) and pitch.clashes(a, b) {
        not chord.clashes().is_empty()
      }
    }
  } by {
    clash_is_listed(chord, a, b)
  }
}

proof fn clash_is_listed(chord: Sounding, note: Note, other_note: Note) {
  claim if chord.voices.has(note)
      and chord.notes().has(other_note)
      and pitch.clashes(note, other_note) {
    not chord.clashes().is_empty()
  }

  if pitch.clashes(note, other_note)
      and Voice.all.first_where(it => chord.voice(it) == note) is some(voice)
      and everyone.first_where(it => chord.of(it) == other_note) is some(other) {
    if other is :voice(higher) and Int(higher) < Int(voice) {
      prove chord.clashes()
        .has(Clash { voice: higher, note: other_note, other: :voice(voice), other_note: note })
    } else {
      prove chord.clashes().has(Clash { voice, note, other, other_note })
    }
  }
}
