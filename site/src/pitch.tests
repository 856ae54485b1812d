test "middle C clashes with these keys, and no others" {
  var found = List<Int>()
  for other in lowest..=highest {
    if clashes(60, other) { found.push(other) }
  }

  expect found == [49, 54, 58, 59, 61, 62, 66, 71, 73, 78, 83]
}

test "a whole tone clashes side by side, but not an octave further apart" {
  expect clashes(60, 62) and not clashes(60, 74) and not clashes(62, 72)
}

test "keys have their usual names and colors" {
  expect [name(48), name(61), name(70), name(83)] == ["C", "C♯", "B♭", "B"]
  for note in lowest..=highest { expect is_black(note) == (name(note).char_count() == 2) }
}

test "keys are tuned to A = 440" {
  expect frequency(69) == 440.0 and frequency(57) == 220.0
  expect frequency(60).to_fixed(2) == "261.63"
}
