// The voices begin on E (76), G (67) and C (60). A kitten on the F at 65 is a whole tone from the
// horn and a major seventh from the clarinet, and one on the A flat at 56 is a major seventh from
// the horn alone.
fn after_landing_on(key: Note) -> Ensemble {
  var ensemble = Ensemble()
  if ensemble.has_room_for(:miso, key) { ensemble.land(:miso, key, 5000) }
  ensemble
}

test "a landing puts just the voices that clash with it in debt" {
  expect after_landing_on(64).is_in_harmony()
  expect after_landing_on(56).debtors() == [:horn]
  expect after_landing_on(65).debtors() == [:clarinet, :horn]
}

test "a small step to a note that fits settles a debt" {
  var ensemble = after_landing_on(56)
  ensemble.move(:horn, 68, 6000)
  expect ensemble.is_in_harmony()
}

test "a small step to a note that clashes with another voice settles nothing" {
  var ensemble = after_landing_on(56)
  ensemble.move(:horn, 65, 6000)
  expect ensemble.part(:horn).standing == :owing([5000])
}

test "a leap to a note that fits leaves the debt, which a step from there settles" {
  var ensemble = after_landing_on(56)
  ensemble.move(:horn, 64, 6000)
  expect ensemble.fits(:horn, 64) and ensemble.part(:horn).standing == :owing([5000])
  ensemble.move(:horn, 64, 6000)
  expect ensemble.part(:horn).owes()
  ensemble.move(:horn, 70, 6000)
  ensemble.move(:horn, 68, 6000)
  expect ensemble.is_in_harmony()
}

test "a debt outlasts the kitten that caused it" {
  var ensemble = after_landing_on(56)
  ensemble.land(:miso, 64, 9000)
  expect ensemble.part(:horn).standing == :owing([5000])
}

test "each landing that clashes is a debt of its own, and the voice is silent only after the last" {
  var ensemble = after_landing_on(56)
  ensemble.land(:miso, 56, 7000)

  // Miso still clashes with the horn, but Pepper's key doesn't.
  ensemble.land(:pepper, 72, 8000)
  ensemble.move(:horn, 69, 9000)
  expect ensemble.part(:horn).standing == :owing([5000, 7000])
  ensemble.sour(5000)
  expect ensemble.part(:horn).standing == :owing([7000])
  ensemble.sour(7000)
  expect ensemble.part(:horn).standing == :silent
}

test "a voice that moves into a clash owes for it, and the other voice doesn't" {
  var ensemble = Ensemble()
  ensemble.move(:cello, 66, 700)
  expect ensemble.debtors() == [:cello] and ensemble.part(:cello).standing == :owing([700])
}

test "a voice that stays where it is doesn't take on another's debt" {
  var ensemble = Ensemble()
  ensemble.move(:cello, 66, 700)
  ensemble.move(:horn, 67, 900)
  expect ensemble.debtors() == [:cello]
}

test "a debt sours on time, and its voice is silent until the next landing" {
  var ensemble = after_landing_on(56)
  ensemble.sour(4999)
  expect ensemble.part(:horn).owes()
  ensemble.sour(5000)
  expect ensemble.sounding().notes() == [76, 60, 56]

  // The cello may sit beside the horn's note, since that isn't sounding.
  ensemble.move(:cello, 68, 7000)
  expect ensemble.debtors().is_empty() and not ensemble.is_in_harmony()
  ensemble.land(:miso, 64, 9000)
  expect ensemble.debtors() == [:horn]
}

test "when two silent voices come back into a clash with each other, the one on the lower rail owes" {
  var ensemble = after_landing_on(56)
  ensemble.move(:cello, 68, 5000)
  ensemble.sour(5000)
  ensemble.land(:miso, 64, 9000)
  expect ensemble.debtors() == [:cello]
}
