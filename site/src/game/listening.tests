import ../link

test "however it's played, the recording is what was heard and every landing gets a verdict" (
  piece: Piece,
  seed: u8,
  acts: List<Act>,
) {
  var game = Game(piece, seed), heard: List<Sounding> = [game.ensemble.sounding()]
  for act in acts.flat_map(expand) {
    perform(edit game, act)
    if heard.last() != game.ensemble.sounding() { heard.push(game.ensemble.sounding()) }
  }

  expect game.recording.map(entry => entry.sounding) == heard
  while not game.is_over() { game.advance(250) }
  expect game.score.count(:intentional) + game.score.count(:sour) == piece.hops
}

test "the recording marks the chord that granted a wish, and not the same chord later" {
  var game = lullaby_of([72, 79, 69])
  for to in [69, 67, 69] { game.move(:horn, Note(to)) }
  expect link.write(game.recording) == "2tm__2tmy_2tm5_2tmv_M2vmv_2tmv_2vmv_"
}
