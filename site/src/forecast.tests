import ./game { Act, expand, lullaby_of, perform }

test "every move's forecast names the chord that it sounds, and knows if it grants the wish" (
  acts: List<Act>,
) {
  var game = lullaby_of([72, 79, 69])
  for act in acts.flat_map(expand) { perform(edit game, act) }
  for voice in Voice.all {
    for to in voice.notes() {
      said = of(game.ensemble, game.wish, voice, to)
      var after = copy game
      after.move(voice, to)
      expect said.chord == chord.of(after.ensemble.sounding().notes())
      expect said.words().contains("Grants the wish") == (after.grants.size > game.grants.size)
    }
  }
}
