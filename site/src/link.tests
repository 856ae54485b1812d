// Links that have been sent have to go on working, so this spelling mustn't change.
test "a chord is five letters" {
  expect write([Sounding { voices: [76, 67, 60], paws: [84, none] }]) == "2tmZ_"
}

test "a recording reads back as it was written" (chords: List<Sounding>) {
  recording = chords.filter(is_playable)
  if not recording.is_empty() { expect read(write(recording)) == recording }
}

test "a damaged link is refused" {
  expect read(each("", "2tmZ", "2tm!_", "2t♯", "atmZ_")) is none
}
