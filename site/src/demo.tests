test "the rehearsal has no wishes" (seed: u8) {
  var demo = Demo(seed)
  for _ in 0..300 { demo.advance(250) }
  expect demo.game.hops_made() == 12 and demo.game.wishful_landings.is_empty()
}
