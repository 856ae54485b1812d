// Ways to play a game, which the tests in game/ and others share, and the tests of how one ends.

pub fn wait(edit game: Game, time: Int) {
  for _ in 0..time / 100 { game.advance(100) }
}

fn take_advice(edit game: Game) {
  if advice.next_move(game.ensemble) is some(move) { game.move(move.voice, move.to) }
}

pub type Act = pause(Tick) | dawdle | nudge(Voice, Nudge) | leap(Voice, Note) | take_advice | oops
pub type Nudge = Int where -2 <= it <= 2

// Dawdling lasts for many ticks, and the game is looked at after each.
pub fn expand(act: Act) -> List<Act> {
  List.filled(if act is :dawdle { 12 } else { 1 }, act)
}

pub fn perform(edit game: Game, act: Act) {
  match act {
    :pause(tick) => game.advance(tick)
    :dawdle => game.advance(250)
    :nudge(voice, by) => if Note.of(game.ensemble.part(voice).note + by) is some(to) {
      game.move(voice, to)
    }
    :leap(voice, to) => game.move(voice, to)
    :take_advice => take_advice(edit game)
    :oops => game.take_back()
  }
}

// Plays until `time` after its first landing, with the kittens landing on each of `keys` in turn.
pub fn stroll_until(edit game: Game, keys: [Note], time: Int) {
  game.advance(0)
  while game.now < game.piece.crouch_time + time {
    made = game.hops_made()
    if edit game.hop is some(hop) { hop.key = keys.get(made) else hop.key }
    game.advance(100)
  }
}

fn verdicts(game: Game) -> List<Text> { game.score.verdicts.map(verdict => verdict.name()) }

// The cello's deadlines, from the first landing.
fn cello_debts(game: Game) -> List<Int> {
  game.ensemble.part(:cello).deadlines().map(due_at => due_at - game.piece.crouch_time)
}

// A lullaby, just as the last of `keys` has been landed on.
pub fn lullaby_of(keys: [Note]) -> Game {
  var game = Game(:lullaby, 1)
  stroll_until(edit game, keys, (keys.size - 1) * game.piece.hop_time)
  game
}

test "a piece ends by itself if nobody plays" (piece: Piece, seed: u8) {
  var game = Game(piece, seed)
  wait(edit game, piece.hops * piece.hop_time)
  expect game.hops_made() == piece.hops and not game.is_over()

  // In Zoomies the last debt outlasts the last chord, and the piece waits for it.
  wait(edit game, piece.crouch_time + 100 + max(0, piece.debt_time - piece.hop_time))
  expect game.is_over()
}

test "the last chord is held for a whole hop, even if it's settled at once" (piece: Piece) {
  var game = Game(piece, 1)
  while game.hops_made() < piece.hops { game.advance(100) }
  for _ in 0..6 { take_advice(edit game) }
  wait(edit game, piece.hop_time - 100)
  expect not game.is_over()
  wait(edit game, 100)
  expect game.is_over()
}
