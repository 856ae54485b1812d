test "Miso crouches at once, and lands where she showed" {
  var game = Game(:lullaby, 1)
  game.advance(0)
  hop = copy game.hop else panic("Miso isn't crouching")
  wait(edit game, 2300)
  expect game.ensemble.paw(:miso) is none
  wait(edit game, 100)
  expect game.ensemble.paw(:miso) == hop.key and game.hop is none
}

test "Pepper joins for the fifth hop of the lullaby, and then they take turns" {
  var game = Game(:lullaby, 2), hoppers = List<Kitten>()
  for _ in 0..12 {
    wait(edit game, 1000)
    hoppers.push(game.hop?.kitten else panic("nobody is crouching"))
    wait(edit game, 5400)
  }

  expect hoppers.map(kitten => kitten.title[..1]).join("") == "MMMMPMPMPMPM"
}

test "Pepper is on the keys within half a minute, and then takes every other hop" (
  piece: Piece,
  seed: u8,
) {
  var game = Game(piece, seed), hoppers = ""
  while not game.is_over() {
    if game.hop is some(hop) and hoppers.size == game.hops_made() {
      hoppers.add(hop.kitten.title[..1])
    }

    game.advance(250)
    if game.now == 30_000 { expect game.ensemble.paw(:pepper) is not none }
  }

  expect hoppers == match piece {
    :lullaby => "MMMM" + "PM".repeat(4)
    :promenade => "MMMM" + "PM".repeat(7)
    :zoomies => "MMM" + "PM".repeat(12) + "P"
  }
}
