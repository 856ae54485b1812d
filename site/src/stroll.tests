test "a kitten has somewhere to go, wherever the other one is" {
  var rng = random.new(0)
  for other in pitch.keys {
    var ensemble = Ensemble()
    if ensemble.has_room_for(:miso, other) { ensemble.land(:miso, other, 1) }
    key = choose_key(ensemble, :pepper, 1, edit rng)
    expect pitch.distance(key, other) >= 5 and not pitch.clashes(key, other)
  }
}
