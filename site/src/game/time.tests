test "a landing on a voice that's late isn't spoiled with the one before" {
  var game = Game(:zoomies, 1)
  stroll_until(edit game, [71, 62], 3100)
  expect verdicts(game) == ["pending", "pending"] and cello_debts(game) == [3200, 6000]
  wait(edit game, 100)
  expect verdicts(game) == ["sour", "pending"] and cello_debts(game) == [6000]
  expect game.ensemble.sounding().voice(:cello) == 60
  wait(edit game, 300)
  game.move(:cello, 59)
  expect verdicts(game) == ["sour", "intentional"]
  expect game.score.purrs == 40 and game.score.streak == 1
}

test "a leap leaves the second debt to run out, and a tap saves the landing that came after it" {
  var game = Game(:zoomies, 1)
  stroll_until(edit game, [71, 62, 79], 3500)
  game.move(:cello, 55)
  expect game.ensemble.fits(:cello, 55) and cello_debts(game) == [6000]
  stroll_until(edit game, [71, 62, 79], 5900)
  expect verdicts(game) == ["sour", "pending", "pending"] and game.score.purrs == 0
  wait(edit game, 100)
  expect game.ensemble.sounding().voice(:cello) is none
  expect verdicts(game) == ["sour", "sour", "pending"]
  wait(edit game, 500)
  game.move(:cello, 55)
  expect verdicts(game) == ["sour", "sour", "intentional"] and game.score.purrs == 20
}

test "a landing waits for a silent voice that it didn't clash with" {
  var game = Game(:zoomies, 1)
  stroll_until(edit game, [71, 74], 3200)
  expect game.ensemble.sounding().voice(:cello) is none and verdicts(game) == ["sour", "pending"]
  wait(edit game, 300)
  game.move(:clarinet, 77)
  expect game.ensemble.debtors().is_empty() and verdicts(game) == ["sour", "pending"]
  wait(edit game, 500)
  game.move(:cello, 60)
  expect verdicts(game) == ["sour", "intentional"] and game.score.purrs == 40
}

test "a last landing that waits only on a silent voice gets its whole time before the review" {
  // Every key fits, apart from the last but one.
  var game = Game(:zoomies, 1)
  stroll_until(edit game, List.filled(26, Note(79)) + [71, 76], 27 * 2800 + 3100)
  expect game.ensemble.debtors().is_empty() and game.ensemble.sounding().voice(:cello) is none
  expect verdicts(game)[25..] == ["intentional", "sour", "pending"]
  game.advance(99)
  expect verdicts(game).last() == "pending" and not game.is_over()
  game.advance(1)
  expect verdicts(game).last() == "sour" and game.is_over()
}

// The cello moves into a clash at 0.1 s before a landing that fits, and the next landing keeps it
// playing. Its first debt runs out just before the first landing has had its time.
fn with_early_debt() -> Game {
  var game = Game(:zoomies, 1)
  stroll_until(edit game, [76], -100)
  game.move(:cello, 61)
  stroll_until(edit game, [76, 62], 3000)
  game
}

test "a debt that runs out just before a landing's time is up spares it, however slow the frame" {
  var game = with_early_debt()
  expect cello_debts(game) == [3100, 6000]
  ticks: List<Tick> = each([100, 100, 50], [250])
  for tick in ticks { game.advance(tick) }
  expect cello_debts(game) == [6000] and verdicts(game) == ["pending", "pending"]
  game.move(:cello, 59)
  expect verdicts(game) == ["intentional", "intentional"]
}

test "a landing that has outlasted its time is spoiled by the next debt that runs out" {
  var game = with_early_debt()
  stroll_until(edit game, [76, 62, 76], 5900)
  expect verdicts(game) == ["pending", "pending", "pending"]
  wait(edit game, 100)
  expect verdicts(game) == ["sour", "sour", "pending"]
}

test "a debt that runs out ends the streak, even if its voice plays on" {
  var game = Game(:zoomies, 1)
  stroll_until(edit game, [79, 71, 62], 5900)
  expect game.score.streak == 1
  wait(edit game, 100)
  expect game.score.streak == 0 and game.ensemble.sounding().voice(:cello) == 60
}

// What a listener knows of a landing: when it was, and which voices have yet to answer its key.
data Landing { at: Int, unanswered: List<Voice> }

// This knows nothing of debts. It watches only the notes, the clock and the verdicts.
test "no landing sours before it has had its whole time, or is saved without an answer in that time" (
  piece: Piece,
  seed: u8,
  acts: List<Act>,
) {
  var game = Game(piece, seed), landings = List<Landing>()
  for act in acts.flat_map(expand) + List.filled(40, Act.pause(250)) {
    before = copy game
    perform(edit game, act)
    if game.hops_made() > before.hops_made() and before.hop is some(hop) {
      clashing = Voice.all.filter(voice => pitch.clashes(hop.key, game.ensemble.part(voice).note))
      landings.push(Landing { at: game.now, unanswered: clashing })
    }

    for i, verdict in game.score.verdicts {
      is_in_time = game.now < landings[i].at + piece.debt_time
      if is_in_time {
        landings[i].unanswered.retain(voice => not has_answered(before, game, voice))
      }

      if verdict == :sour { expect not is_in_time }
      if verdict == :intentional { expect landings[i].unanswered.is_empty() }
    }
  }
}

fn has_answered(before: Game, after: Game, voice: Voice) -> Bool {
  (from, to) = (before.ensemble.part(voice).note, after.ensemble.part(voice).note)
  1 <= (to - from).abs() <= 2
    and not after.ensemble.sounding().notes().any(other => pitch.clashes(to, other))
}
