// Lands Miso in a lullaby, which puts one voice in debt.
fn in_debt() -> (Game, Voice) {
  var game = Game(:lullaby, 1)
  wait(edit game, 2500)
  [voice] = game.ensemble.debtors() else panic("there should be just one debt")
  (game, voice)
}

test "a leap to a note that fits earns nothing, until a step from there settles the debt" {
  (start, voice) = in_debt()
  var game = start
  from = game.ensemble.part(voice).note
  to = voice.notes()
    .first_where(note => (note - from).abs() > 2 and game.ensemble.fits(voice, note))
  game.move(voice, to else panic("no leap fits"))
  wait(edit game, 500)
  expect game.ensemble.sounding().clashes().is_empty()
  expect game.score.verdicts is [:pending(_)] and game.score.purrs == 0

  for _ in 0..2 { take_advice(edit game) }
  expect game.score.verdicts == [:intentional] and game.score.purrs > 0
}

test "one small step settles both of a voice's debts, and saves both landings" {
  var game = Game(:zoomies, 1)
  stroll_until(edit game, [71, 62], 3000)
  game.move(:cello, 59)
  expect cello_debts(game).is_empty() and game.ensemble.is_in_harmony()
  expect verdicts(game) == ["intentional", "intentional"] and game.score.purrs == 80
}

test "a debt that a move starts lasts as long as the piece allows, and no longer" {
  for (piece, time) in [(Piece.lullaby, 6000), (Piece.promenade, 4000), (Piece.zoomies, 3200)] {
    var game = Game(piece, 1)
    wait(edit game, 500)
    game.move(:cello, 66)
    wait(edit game, time - 100)
    game.advance(99)
    expect game.ensemble.part(:cello).owes()
    game.advance(1)
    expect game.ensemble.part(:cello).standing == :silent
  }
}

test "making clashes in order to settle them earns nothing" {
  var game = Game(:lullaby, 1)
  wait(edit game, 2600)
  take_advice(edit game)
  purrs = game.score.purrs
  home = game.ensemble.part(:cello).note
  for to in [home - 1, home, home + 1, home] { game.move(:cello, Note(to)) }
  expect purrs > 0 and game.score.purrs == purrs and game.ensemble.is_in_harmony()
}

test "a player who takes advice twice a second never lets a debt sour" (piece: Piece, seed: u16) {
  var game = Game(piece, seed)
  while not game.is_over() {
    wait(edit game, 500)
    expect game.ensemble.sounding().voices.all(note => note is not none)
    take_advice(edit game)
  }

  expect game.ensemble.is_in_harmony() and game.score.percent_intentional() == 100
}
