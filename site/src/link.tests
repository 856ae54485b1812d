// Links that have been sent have to go on working, so this spelling mustn't change.
test "a chord is five letters" {
  expect write([Sounding { voices: [76, 67, 60], paws: [84, none] }]) == "2tmZ_"
}

test "every key has the letter that it has always had" {
  spelled = pitch.keys.map(key => write([Sounding { paws: [key, none] }]).replace("_", ""))
  expect spelled.join("") == "abcdefghijklmnopqrstuvwxyz0123456789Z"
}

// The test below leaves out the chords that the reader refuses, so it wouldn't see it refuse too
// many.
test "every note that a voice can play reads back, and so does its silence" (voice: Voice) {
  for note in voice.notes().map(it => some(it)) + [none] {
    var chord = Sounding { voices: [76, 67, 60] }
    chord.voices[Int(voice)] = note
    expect read(write([chord])) == some([chord])
  }
}

test "a recording reads back as it was written" (chords: List<Sounding>) {
  recording = chords.filter(is_playable)
  if not recording.is_empty() { expect read(write(recording)) == recording }
}

test "a damaged link is refused" {
  expect read(each("", "2tmZ", "2tm!_", "2t♯", "atmZ_")) is none
}

test "a link in which the kittens clash with each other is refused" { expect read("___ab") is none }
