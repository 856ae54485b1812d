import ./game { lullaby_of, stroll_until, wait }

test "before a landing, the coach names just the voices that then owe" (seed: u8) {
  var game = Game(:zoomies, seed)
  while game.hops_made() < 8 {
    (said, hops) = (says(game), game.hops_made())
    game.advance(200)
    if game.hops_made() > hops and not said.starts_with("Pepper has woken up") {
      named = Voice.all.filter(voice => said.contains(voice.name) or said.contains("everyone"))
      expect named == game.ensemble.debtors() and said.contains("fit nicely") == named.is_empty()
    }

    if advice.next_move(game.ensemble) is some(move) { game.move(move.voice, move.to) }
  }
}

test "the coach goes by each voice's first debt" {
  var game = Game(:zoomies, 1)
  stroll_until(edit game, [71, 62], 2000)
  game.move(:clarinet, 78)
  stroll_until(edit game, [71, 62], 3100)
  expect says(game).starts_with("The cello clashes with Miso")
  wait(edit game, 100)
  expect says(game).starts_with("The clarinet clashes")
}

test "the coach speaks of a silent voice once nobody owes" {
  var game = Game(:zoomies, 1)
  stroll_until(edit game, [71, 74], 3500)
  game.move(:clarinet, 77)
  expect says(game) == "The cello went sour, and is sulking. Move it to bring it back."
}

test "the coach says that a debt is still owed when its clash has gone" {
  var game = Game(:lullaby, 1)
  game.move(:cello, 66)
  wait(edit game, 500)
  game.take_back()
  expect says(game).starts_with("The clash has gone, but the cello still owes a small step.")
}

test "the coach explains a wish once nobody owes, by the signs that are showing" {
  var game = lullaby_of([72, 79, 69])
  expect says(game).starts_with("The horn clashes with Miso")
  game.move(:clarinet, 74)
  game.move(:horn, 69)
  expect says(game) == "Miso wishes for F major or A minor. Step to a moon!"

  game = lullaby_of([72, 79, 72, 79, 57, 72])
  expect says(game) == "Miso wishes for F major or A minor. Step to a sun or a moon!"

  // No voice is near E or F now.
  game.move(:clarinet, 81)
  game.move(:horn, 60)
  expect says(game) == "Miso wishes for F major or A minor, but that's too far from here."
}
