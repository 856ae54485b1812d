import ./players { Voice }

fn unmarked(sounding: Sounding) -> List<Entry> { [Entry { sounding }] }

// Links that have been sent have to go on working, so this spelling mustn't change.
test "a chord is five letters" {
  expect write(unmarked(Sounding { voices: [76, 67, 60], paws: [84, none] })) == "2tmZ_"
}

test "every key has the letter that it has always had" {
  spelled = pitch.keys.map(key => write(unmarked(Sounding { paws: [key, none] })).replace("_", ""))
  expect spelled.join("") == "abcdefghijklmnopqrstuvwxyz0123456789Z"
}

// The test below leaves out the chords that the reader refuses, so it wouldn't see it refuse too
// many.
test "every note that a voice can play reads back, and so does its silence" (voice: Voice) {
  for note in voice.notes().map(it => some(it)) + [none] {
    var chord = Sounding { voices: [76, 67, 60] }
    chord.voices[Int(voice)] = note
    expect read(write(unmarked(chord))) == unmarked(chord)
  }
}

test "a recording reads back as it was written" (chords: List<Sounding>) {
  recording = chords.map(sounding => Entry { sounding }).filter(is_playable)
  if not recording.is_empty() { expect read(write(recording)) == recording }
}

test "a damaged link is refused" {
  expect read(each("", "2tmZ", "2tm!_", "2t♯", "atmZ_")) is none
}

test "a link in which the kittens clash with each other is refused" { expect read("___ab") is none }

test "a sun is an S before its chord, and a moon is an M" {
  recording = [
    Entry { sounding: Sounding { voices: [77, 65, 60], paws: [69, none] }, mark: :sunny },
    Entry { sounding: Sounding { voices: [77, 69, 60], paws: [69, none] } },
    Entry { sounding: Sounding { voices: [76, 69, 60], paws: [69, 57] }, mark: :moonlit },
  ]
  expect write(recording) == "S3rmv_3vmv_M2vmvj" and read(write(recording)) == some(recording[..])
}

// These are a minor chord, a major one, a seventh, a clash, two notes, and A minor with no horn.
test "a mark on anything but a plain chord of its kind, with all three voices, is refused" {
  (mark, chord) = each(
    ("S", "2vmv_"),
    ("M", "3rmv_"),
    ("S", "2tmj_"),
    ("M", "2tmv_"),
    ("S", "2qmy_"),
    ("M", "2_mv_"),
  )
  expect read(chord) is not none and read(mark + chord) is none
}

test "a mark that isn't just before a whole chord is refused" {
  expect read(each("S", "2tm__S", "SS2tm__", "SM2tm__", "2Stm__", "S2tm_", "2tm_S")) is none
}
