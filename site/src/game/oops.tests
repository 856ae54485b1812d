import ../link

fn notes(game: Game) -> List<Note> { Voice.all.map(voice => game.ensemble.part(voice).note) }

// This watches only the notes and the landings.
test "however it's played, Oops restores the notes from before the last move, once, until a landing" (
  piece: Piece,
  seed: u8,
  acts: List<Act>,
) {
  var game = Game(piece, seed), earlier: List<Note>? = none
  for act in acts.flat_map(expand) {
    before = copy game
    perform(edit game, act)
    if act is :oops {
      expect notes(game) == (earlier.take() else notes(before))
      expect game.now == before.now and game.hop == before.hop
    } else if game.hops_made() > before.hops_made() {
      earlier = none
    } else if notes(game) != notes(before) {
      earlier = notes(before)
    }

    expect (game.way_back is none) == (earlier is none)
  }
}

test "Oops after a leap into a clash leaves the debt, since only a small step settles one" {
  var game = Game(:lullaby, 1)
  game.move(:cello, 66)
  wait(edit game, 500)
  game.take_back()
  expect notes(game) == [76, 67, 60] and game.ensemble.part(:cello).deadlines() == [6000]
}

test "Oops after a slip doesn't restart the timer that was running" {
  var game = lullaby_of([71])
  game.move(:cello, Note(each(61, 55)))
  wait(edit game, 1000)
  game.take_back()
  expect notes(game) == [76, 67, 60] and cello_debts(game) == [6000]
}

test "Oops back into a clash owes again, and the landing is neither unpaid nor paid twice" {
  var game = lullaby_of([71])
  game.move(:cello, 59)
  wait(edit game, 1000)
  game.take_back()
  expect cello_debts(game) == [7000] and game.score.purrs == 30
  game.move(:cello, 59)
  expect verdicts(game) == ["intentional"] and game.score.purrs == 30
}

test "a voice that has gone sour since its slip is heard again after Oops" {
  var game = lullaby_of([72])
  game.move(:cello, 66)
  wait(edit game, 6000)
  expect game.ensemble.sounding().voice(:cello) is none
  game.take_back()
  expect game.ensemble.sounding().voice(:cello) == 60 and game.ensemble.is_in_harmony()
}

test "a tap that only brings a silent voice back isn't the last move" {
  var game = lullaby_of([71])
  game.move(:clarinet, 79)
  wait(edit game, 6000)
  game.move(:cello, 60)
  game.take_back()
  expect notes(game) == [76, 67, 60] and game.ensemble.sounding().voice(:cello) == 60
}

test "Oops keeps a wish that the slip granted, and the recording has both chords" {
  var game = lullaby_of([72, 79, 69])
  game.move(:horn, 69)
  game.take_back()
  expect game.score.purrs == 140 and game.wish is none
  expect link.write(game.recording) == "2tm__2tmy_2tm5_2tmv_M2vmv_2tmv_"
}

test "Oops grants a wish if it settles the last debt on the wish's chord" {
  var game = lullaby_of([72, 79, 69])
  game.move(:horn, 72)
  game.move(:horn, 71)
  expect game.ensemble.debtors() == [:horn] and game.grants.is_empty()
  game.take_back()
  expect game.grants.map(it => it.chord.words()) == ["A minor"] and game.score.purrs == 140
}
