test "the ways out are the small steps that fit everyone" {
  // Of the horn's steps from G, F clashes with the clarinet's E, F sharp with the cello's C, and A
  // with the kitten's A flat.
  ensemble = imagine_landing(Ensemble(), :miso, 56)
  expect ways_out(ensemble, :horn) == [68]
  expect ways_out(ensemble, :cello).is_empty()
  expect can_be_untangled(ensemble) and detour(ensemble) is none
}

test "a voice that's boxed in is shown a detour" {
  // At the top of its range the horn can only step to D or C sharp, and both clash. From D, it can
  // step on to C.
  ensemble = imagine(imagine_landing(Ensemble(), :miso, 60), :horn, 75)
  expect ways_out(ensemble, :horn).is_empty() and not can_be_untangled(ensemble)
  expect detour(ensemble) == Move { voice: :horn, to: 74 }
}

type Change = move(Voice, Note) | land(Kitten, Note)

test "following the advice gets out of any tangle" (changes: List<Change>) {
  var ensemble = Ensemble()
  for change in changes {
    ensemble = match change {
      :move(voice, to) => imagine(ensemble, voice, to)
      :land(kitten, key) => imagine_landing(ensemble, kitten, key)
    }
  }

  // Each of three debts takes at most a detour and a step.
  for _ in 0..6 {
    move = next_move(ensemble) else break
    ensemble = imagine(ensemble, move.voice, move.to)
  }

  expect ensemble.is_in_harmony()
}
