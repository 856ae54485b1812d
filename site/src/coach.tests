test "before a landing, the coach names just the voices that then owe" (seed: u8) {
  var game = Game(:zoomies, seed)
  while game.hops_made() < 8 {
    (said, hops) = (says(game), game.hops_made())
    game.advance(200)
    if game.hops_made() > hops and not said.starts_with("Pepper has woken up") {
      named = Voice.all.filter(voice => said.contains(voice.name) or said.contains("everyone"))
      expect named == game.ensemble.debtors() and said.contains("fit nicely") == named.is_empty()
    }

    if advice.next_move(game.ensemble) is some(move) { game.move(move.voice, move.to) }
  }
}
