fn wished(game: Game) -> Text? {
  game.wish.map(it => "{it.kitten.title}: {it.chords.map(chord => chord.words()).join(" or ")}")
}

fn signs(game: Game) -> List<Text> {
  shown = game.wish?.signs(game.ensemble) else []
  shown.map(sign => "{sign.move.voice.name} {sign.move.to} {sign.chord.mood.emblem}")
}

test "the third landing is the first with a wish, which pays 50 on top of its own purrs" {
  expect lullaby_of([69]).wish is none and lullaby_of([72, 69]).wish is none
  expect lullaby_of([72, 79]).score.purrs == 60
  var game = lullaby_of([72, 79, 69])
  expect game.ensemble.debtors() == [:horn] and wished(game) == "Miso: F major or A minor"
  expect signs(game) == ["clarinet 77 sun", "horn 69 moon"]
  game.move(:horn, 69)
  expect game.score.purrs == 140 and game.score.streak == 3 and game.wish is none
}

test "the signs follow the voices, a wish pays once, and the next landing has none" {
  var game = lullaby_of([72, 79, 69])
  game.move(:clarinet, 77)
  expect signs(game) == ["horn 65 sun", "horn 69 sun", "clarinet 76 moon"]
  game.move(:horn, 65)
  expect game.score.purrs == 140 and game.grants.map(it => it.chord.words()) == ["F major"]
  game.move(:horn, 69)
  game.move(:clarinet, 76)
  expect plain_chord.made_by(game.ensemble)?.words() == "A minor" and game.score.purrs == 140

  stroll_until(edit game, [72, 79, 69, Note(each(48..85))], 3 * 6400)
  expect game.hops_made() == 4 and game.wish is none and game.wishful_landings == [3]
}

test "a leap that still owes grants nothing, but the tap that brings its voice back does" {
  var game = lullaby_of([72, 79, 69])
  game.move(:horn, 72)
  expect game.score.purrs == 60 and game.wish is not none and signs(game).is_empty()
  wait(edit game, 5900)
  expect game.ensemble.part(:horn).owes()
  wait(edit game, 100)
  expect game.ensemble.sounding().voice(:horn) is none and verdicts(game).last() == "sour"
  wait(edit game, 200)
  game.move(:horn, 72)
  expect game.grants.map(it => it.chord.words()) == ["A minor"] and game.score.purrs == 110
  expect verdicts(game).last() == "sour" and game.score.streak == 0
}

test "there are no signs while a voice is silent, even if a way is left" {
  var game = lullaby_of([72, 79, 69])
  wait(edit game, 6000)
  expect game.ensemble.has_silent_voice() and game.wish is not none and signs(game).is_empty()
}

test "a leap grants a wish too" {
  var game = lullaby_of([72, 79, 72, 79, 57, 72])
  game.move(:horn, 64)
  expect game.grants.map(it => it.chord.words()) == ["A minor"]
}

test "a wish is paid at the multiplier that its landing has just raised" {
  expect lullaby_of([72, 79, 72]).wish is none
  var game = lullaby_of([72, 79, 72, 69])
  game.move(:horn, 69)
  expect game.score.streak == 4 and game.score.purrs == 220
}

// The cello sours after the eighth landing, so that the streak is 3 before the last.
fn at_last_landing() -> Game {
  keys: List<Note> = [72, 79, 72, 79, 48, 72, 55, 79, 48, 72, 60, 69]
  var game = Game(:lullaby, 1)
  stroll_until(edit game, keys, 7 * 6400 + 100)
  game.move(:cello, 61)
  stroll_until(edit game, keys, 7 * 6400 + 6200)
  game.move(:cello, 60)
  stroll_until(edit game, keys, 11 * 6400)
  game
}

test "the last landing's wish pays double" {
  var game = at_last_landing()
  before = game.score.purrs
  game.move(:horn, 69)
  expect game.score.streak == 4 and game.score.purrs == before + 30 + 200
}

test "a piece doesn't wait for its last wish, and that can't be granted afterward" {
  var game = at_last_landing()
  game.move(:clarinet, 74)
  game.move(:horn, 69)
  wait(edit game, 6300)
  expect game.wish is not none and not game.is_over()
  wait(edit game, 100)
  expect game.wish is none and game.is_over()
  game.move(:clarinet, 76)
  expect game.grants.is_empty()
}

test "a landing with no way to any chord doesn't use up the next one's wish" {
  expect lullaby_of([72, 79, 72, 79, 57]).wishful_landings.is_empty()
  game = lullaby_of([72, 79, 72, 79, 57, 72])
  expect wished(game) == "Miso: F major or A minor" and game.ensemble.is_in_harmony()
}

test "a kind with no way is left out" {
  game = lullaby_of([72, 79, 72, 79, 51])
  expect wished(game) == "Pepper: C minor" and signs(game) == ["clarinet 75 moon"]
}

test "the last landing has a wish even straight after another" {
  keys: List<Note> = [72, 79, 72, 79, 48, 72, 55, 72, 48, 72, 57]
  expect lullaby_of(keys + [84]).wishful_landings == [11, 12]
}

test "a player who follows either sign grants every wish in three steps, and starts no debt" (
  piece: Piece,
  seed: u16,
) {
  var game = Game(piece, seed), rng = random.new(seed)
  while not game.is_over() {
    game.advance(250)
    if copy game.wish is some(open) {
      chord = open.chords[rng.below(open.chords.size)]
      for _ in 0..3 {
        ahead = (game.wish?.signs(game.ensemble) else []).filter(sign => sign.chord == chord)
        if ahead.is_empty() { break }
        (step, debtors) = (ahead[rng.below(ahead.size)].move, game.ensemble.debtors())
        game.move(step.voice, step.to)
        expect game.ensemble.debtors() == debtors.filter(voice => voice != step.voice)
      }

      expect game.wish is none and game.grants.last()?.chord == chord
    }

    take_advice(edit game)
  }

  expect game.grants.size == game.wishful_landings.size
}
