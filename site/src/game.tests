import ./coach
import ./demo { Demo }
import ./forecast
import ./link
import ./pitch
import ./chord

fn wait(edit game: Game, time: Int) {
  for _ in 0..time / 100 { game.advance(100) }
}

fn take_advice(edit game: Game) {
  if advice.next_move(game.ensemble) is some(move) { game.move(move.voice, move.to) }
}

test "Miso crouches at once, and lands where she showed" {
  var game = Game(:lullaby, 1)
  game.advance(0)
  hop = copy game.hop else panic("Miso isn't crouching")
  wait(edit game, 2300)
  expect game.ensemble.paw(:miso) is none
  wait(edit game, 100)
  expect game.ensemble.paw(:miso) == hop.key and game.hop is none
}

test "Pepper joins for the fifth hop of the lullaby, and then they take turns" {
  var game = Game(:lullaby, 2), hoppers = List<Kitten>()
  for _ in 0..12 {
    wait(edit game, 1000)
    hoppers.push(game.hop?.kitten else panic("nobody is crouching"))
    wait(edit game, 5400)
  }

  expect hoppers.map(kitten => kitten.title[..1]).join("") == "MMMMPMPMPMPM"
}

test "a piece ends by itself if nobody plays" (piece: Piece, seed: u8) {
  var game = Game(piece, seed)
  wait(edit game, piece.hops * piece.hop_time)
  expect game.hops_made() == piece.hops and not game.is_over()

  // In Zoomies the last debt outlasts the last chord, and the piece waits for it.
  wait(edit game, piece.crouch_time + 100 + max(0, piece.debt_time - piece.hop_time))
  expect game.is_over()
}

test "a player who takes advice twice a second never lets a debt sour" (piece: Piece, seed: u16) {
  var game = Game(piece, seed)
  while not game.is_over() {
    wait(edit game, 500)
    expect game.ensemble.sounding().voices.all(note => note is not none)
    take_advice(edit game)
  }

  expect game.ensemble.is_in_harmony() and game.score.percent_intentional() == 100
}

test "a kitten has somewhere to go, wherever the other one is" {
  var rng = random.new(0)
  for other in pitch.keys {
    var ensemble = Ensemble()
    if ensemble.has_room_for(:miso, other) { ensemble.land(:miso, other, 1) }
    key = stroll.choose_key(ensemble, :pepper, 1, edit rng)
    expect pitch.distance(key, other) >= 5 and not pitch.clashes(key, other)
  }
}

type Act = pause(Tick) | dawdle | nudge(Voice, Nudge) | leap(Voice, Note) | take_advice | oops
type Nudge = Int where -2 <= it <= 2

// Dawdling lasts for many ticks, and the game is looked at after each.
fn expand(act: Act) -> List<Act> {
  List.filled(if act is :dawdle { 12 } else { 1 }, act)
}

fn perform(edit game: Game, act: Act) {
  match act {
    :pause(tick) => game.advance(tick)
    :dawdle => game.advance(250)
    :nudge(voice, by) => if Note.of(game.ensemble.part(voice).note + by) is some(to) {
      game.move(voice, to)
    }
    :leap(voice, to) => game.move(voice, to)
    :take_advice => take_advice(edit game)
    :oops => game.take_back()
  }
}

test "however it's played, the recording is what was heard and every landing gets a verdict" (
  piece: Piece,
  seed: u8,
  acts: List<Act>,
) {
  var game = Game(piece, seed), heard: List<Sounding> = [game.ensemble.sounding()]
  for act in acts.flat_map(expand) {
    perform(edit game, act)
    if heard.last() != game.ensemble.sounding() { heard.push(game.ensemble.sounding()) }
  }

  expect game.recording.map(entry => entry.sounding) == heard
  while not game.is_over() { game.advance(250) }
  expect game.score.count(:intentional) + game.score.count(:sour) == piece.hops
}

test "making clashes in order to settle them earns nothing" {
  var game = Game(:lullaby, 1)
  wait(edit game, 2600)
  take_advice(edit game)
  purrs = game.score.purrs
  home = game.ensemble.part(:cello).note
  for to in [home - 1, home, home + 1, home] { game.move(:cello, Note(to)) }
  expect purrs > 0 and game.score.purrs == purrs and game.ensemble.is_in_harmony()
}

// Lands Miso in a lullaby, which puts one voice in debt.
fn in_debt() -> (Game, Voice) {
  var game = Game(:lullaby, 1)
  wait(edit game, 2500)
  [voice] = game.ensemble.debtors() else panic("there should be just one debt")
  (game, voice)
}

test "a leap to a note that fits earns nothing, until a step from there settles the debt" {
  (start, voice) = in_debt()
  var game = start
  from = game.ensemble.part(voice).note
  to = voice.notes()
    .first_where(note => (note - from).abs() > 2 and game.ensemble.fits(voice, note))
  game.move(voice, to else panic("no leap fits"))
  wait(edit game, 500)
  expect game.ensemble.sounding().clashes().is_empty()
  expect game.score.verdicts is [:pending(_)] and game.score.purrs == 0

  for _ in 0..2 { take_advice(edit game) }
  expect game.score.verdicts == [:intentional] and game.score.purrs > 0
}

test "a debt that a move starts lasts as long as the piece allows, and no longer" {
  for (piece, time) in [(Piece.lullaby, 6000), (Piece.promenade, 4000), (Piece.zoomies, 3200)] {
    var game = Game(piece, 1)
    wait(edit game, 500)
    game.move(:cello, 66)
    wait(edit game, time - 100)
    game.advance(99)
    expect game.ensemble.part(:cello).owes()
    game.advance(1)
    expect game.ensemble.part(:cello).standing == :silent
  }
}

test "Pepper is on the keys within half a minute, and then takes every other hop" (
  piece: Piece,
  seed: u8,
) {
  var game = Game(piece, seed), hoppers = ""
  while not game.is_over() {
    if game.hop is some(hop) and hoppers.size == game.hops_made() {
      hoppers.add(hop.kitten.title[..1])
    }

    game.advance(250)
    if game.now == 30_000 { expect game.ensemble.paw(:pepper) is not none }
  }

  expect hoppers == match piece {
    :lullaby => "MMMM" + "PM".repeat(4)
    :promenade => "MMMM" + "PM".repeat(7)
    :zoomies => "MMM" + "PM".repeat(12) + "P"
  }
}

test "the last chord is held for a whole hop, even if it's settled at once" (piece: Piece) {
  var game = Game(piece, 1)
  while game.hops_made() < piece.hops { game.advance(100) }
  for _ in 0..6 { take_advice(edit game) }
  wait(edit game, piece.hop_time - 100)
  expect not game.is_over()
  wait(edit game, 100)
  expect game.is_over()
}

// Plays until `time` after its first landing, with the kittens landing on each of `keys` in turn.
fn stroll_until(edit game: Game, keys: [Note], time: Int) {
  game.advance(0)
  while game.now < game.piece.crouch_time + time {
    made = game.hops_made()
    if edit game.hop is some(hop) { hop.key = keys.get(made) else hop.key }
    game.advance(100)
  }
}

fn verdicts(game: Game) -> List<Text> { game.score.verdicts.map(verdict => verdict.name()) }

// The cello's deadlines, from the first landing.
fn cello_debts(game: Game) -> List<Int> {
  game.ensemble.part(:cello).deadlines().map(due_at => due_at - game.piece.crouch_time)
}

test "a landing on a voice that's late isn't spoiled with the one before" {
  var game = Game(:zoomies, 1)
  stroll_until(edit game, [71, 62], 3100)
  expect verdicts(game) == ["pending", "pending"] and cello_debts(game) == [3200, 6000]
  wait(edit game, 100)
  expect verdicts(game) == ["sour", "pending"] and cello_debts(game) == [6000]
  expect game.ensemble.sounding().voice(:cello) == 60
  wait(edit game, 300)
  game.move(:cello, 59)
  expect verdicts(game) == ["sour", "intentional"]
  expect game.score.purrs == 40 and game.score.streak == 1
}

test "one small step settles both of a voice's debts, and saves both landings" {
  var game = Game(:zoomies, 1)
  stroll_until(edit game, [71, 62], 3000)
  game.move(:cello, 59)
  expect cello_debts(game).is_empty() and game.ensemble.is_in_harmony()
  expect verdicts(game) == ["intentional", "intentional"] and game.score.purrs == 80
}

test "a leap leaves the second debt to run out, and a tap saves the landing that came after it" {
  var game = Game(:zoomies, 1)
  stroll_until(edit game, [71, 62, 79], 3500)
  game.move(:cello, 55)
  expect game.ensemble.fits(:cello, 55) and cello_debts(game) == [6000]
  stroll_until(edit game, [71, 62, 79], 5900)
  expect verdicts(game) == ["sour", "pending", "pending"] and game.score.purrs == 0
  wait(edit game, 100)
  expect game.ensemble.sounding().voice(:cello) is none
  expect verdicts(game) == ["sour", "sour", "pending"]
  wait(edit game, 500)
  game.move(:cello, 55)
  expect verdicts(game) == ["sour", "sour", "intentional"] and game.score.purrs == 20
}

test "a landing waits for a silent voice that it didn't clash with" {
  var game = Game(:zoomies, 1)
  stroll_until(edit game, [71, 74], 3200)
  expect game.ensemble.sounding().voice(:cello) is none and verdicts(game) == ["sour", "pending"]
  wait(edit game, 300)
  game.move(:clarinet, 77)
  expect game.ensemble.debtors().is_empty() and verdicts(game) == ["sour", "pending"]
  expect coach.says(game) == "The cello went sour, and is sulking. Move it to bring it back."
  wait(edit game, 500)
  game.move(:cello, 60)
  expect verdicts(game) == ["sour", "intentional"] and game.score.purrs == 40
}

test "a last landing that waits only on a silent voice gets its whole time before the review" {
  // Every key fits, apart from the last but one.
  var game = Game(:zoomies, 1)
  stroll_until(edit game, List.filled(26, Note(79)) + [71, 76], 27 * 2800 + 3100)
  expect game.ensemble.debtors().is_empty() and game.ensemble.sounding().voice(:cello) is none
  expect verdicts(game)[25..] == ["intentional", "sour", "pending"]
  game.advance(99)
  expect verdicts(game).last() == "pending" and not game.is_over()
  game.advance(1)
  expect verdicts(game).last() == "sour" and game.is_over()
}

// The cello moves into a clash at 0.1 s before a landing that fits, and the next landing keeps it
// playing. Its first debt runs out just before the first landing has had its time.
fn with_early_debt() -> Game {
  var game = Game(:zoomies, 1)
  stroll_until(edit game, [76], -100)
  game.move(:cello, 61)
  stroll_until(edit game, [76, 62], 3000)
  game
}

test "a debt that runs out just before a landing's time is up spares it, however slow the frame" {
  var game = with_early_debt()
  expect cello_debts(game) == [3100, 6000]
  ticks: List<Tick> = each([100, 100, 50], [250])
  for tick in ticks { game.advance(tick) }
  expect cello_debts(game) == [6000] and verdicts(game) == ["pending", "pending"]
  game.move(:cello, 59)
  expect verdicts(game) == ["intentional", "intentional"]
}

test "a landing that has outlasted its time is spoiled by the next debt that runs out" {
  var game = with_early_debt()
  stroll_until(edit game, [76, 62, 76], 5900)
  expect verdicts(game) == ["pending", "pending", "pending"]
  wait(edit game, 100)
  expect verdicts(game) == ["sour", "sour", "pending"]
}

test "a debt that runs out ends the streak, even if its voice plays on" {
  var game = Game(:zoomies, 1)
  stroll_until(edit game, [79, 71, 62], 5900)
  expect game.score.streak == 1
  wait(edit game, 100)
  expect game.score.streak == 0 and game.ensemble.sounding().voice(:cello) == 60
}

test "the coach goes by each voice's first debt" {
  var game = Game(:zoomies, 1)
  stroll_until(edit game, [71, 62], 2000)
  game.move(:clarinet, 78)
  stroll_until(edit game, [71, 62], 3100)
  expect coach.says(game).starts_with("The cello clashes with Miso")
  wait(edit game, 100)
  expect coach.says(game).starts_with("The clarinet clashes")
}

// What a listener knows of a landing: when it was, and which voices have yet to answer its key.
data Landing { at: Int, unanswered: List<Voice> }

// This knows nothing of debts. It watches only the notes, the clock and the verdicts.
test "no landing sours before it has had its whole time, or is saved without an answer in that time" (
  piece: Piece,
  seed: u8,
  acts: List<Act>,
) {
  var game = Game(piece, seed), landings = List<Landing>()
  for act in acts.flat_map(expand) + List.filled(40, Act.pause(250)) {
    before = copy game
    perform(edit game, act)
    if game.hops_made() > before.hops_made() and before.hop is some(hop) {
      clashing = Voice.all.filter(voice => pitch.clashes(hop.key, game.ensemble.part(voice).note))
      landings.push(Landing { at: game.now, unanswered: clashing })
    }

    for i, verdict in game.score.verdicts {
      is_in_time = game.now < landings[i].at + piece.debt_time
      if is_in_time {
        landings[i].unanswered.retain(voice => not has_answered(before, game, voice))
      }

      if verdict == :sour { expect not is_in_time }
      if verdict == :intentional { expect landings[i].unanswered.is_empty() }
    }
  }
}

fn has_answered(before: Game, after: Game, voice: Voice) -> Bool {
  (from, to) = (before.ensemble.part(voice).note, after.ensemble.part(voice).note)
  1 <= (to - from).abs() <= 2
    and not after.ensemble.sounding().notes().any(other => pitch.clashes(to, other))
}

// A lullaby, just as the last of `keys` has been landed on.
fn lullaby_of(keys: [Note]) -> Game {
  var game = Game(:lullaby, 1)
  stroll_until(edit game, keys, (keys.size - 1) * game.piece.hop_time)
  game
}

fn wished(game: Game) -> Text? {
  game.wish.map(it => "{it.kitten.title}: {it.chords.map(chord => chord.words()).join(" or ")}")
}

fn signs(game: Game) -> List<Text> {
  shown = game.wish?.signs(game.ensemble) else []
  shown.map(sign => "{sign.move.voice.name} {sign.move.to} {sign.chord.mood.emblem}")
}

test "the third landing is the first with a wish, which pays 50 on top of its own purrs" {
  expect lullaby_of([69]).wish is none and lullaby_of([72, 69]).wish is none
  expect lullaby_of([72, 79]).score.purrs == 60
  var game = lullaby_of([72, 79, 69])
  expect game.ensemble.debtors() == [:horn] and wished(game) == "Miso: F major or A minor"
  expect signs(game) == ["clarinet 77 sun", "horn 69 moon"]
  game.move(:horn, 69)
  expect game.score.purrs == 140 and game.score.streak == 3 and game.wish is none
}

test "the signs follow the voices, a wish pays once, and the next landing has none" {
  var game = lullaby_of([72, 79, 69])
  game.move(:clarinet, 77)
  expect signs(game) == ["horn 65 sun", "horn 69 sun", "clarinet 76 moon"]
  game.move(:horn, 65)
  expect game.score.purrs == 140 and game.grants.map(it => it.chord.words()) == ["F major"]
  game.move(:horn, 69)
  game.move(:clarinet, 76)
  expect plain_chord.made_by(game.ensemble)?.words() == "A minor" and game.score.purrs == 140

  stroll_until(edit game, [72, 79, 69, Note(each(48..85))], 3 * 6400)
  expect game.hops_made() == 4 and game.wish is none and game.wishful_landings == [3]
}

test "a leap that still owes grants nothing, but the tap that brings its voice back does" {
  var game = lullaby_of([72, 79, 69])
  game.move(:horn, 72)
  expect game.score.purrs == 60 and game.wish is not none and signs(game).is_empty()
  wait(edit game, 5900)
  expect game.ensemble.part(:horn).owes()
  wait(edit game, 100)
  expect game.ensemble.sounding().voice(:horn) is none and verdicts(game).last() == "sour"
  wait(edit game, 200)
  game.move(:horn, 72)
  expect game.grants.map(it => it.chord.words()) == ["A minor"] and game.score.purrs == 110
  expect verdicts(game).last() == "sour" and game.score.streak == 0
}

test "there are no signs while a voice is silent, even if a way is left" {
  var game = lullaby_of([72, 79, 69])
  wait(edit game, 6000)
  expect game.ensemble.has_silent_voice() and game.wish is not none and signs(game).is_empty()
}

test "a leap grants a wish too" {
  var game = lullaby_of([72, 79, 72, 79, 57, 72])
  game.move(:horn, 64)
  expect game.grants.map(it => it.chord.words()) == ["A minor"]
}

test "a wish is paid at the multiplier that its landing has just raised" {
  expect lullaby_of([72, 79, 72]).wish is none
  var game = lullaby_of([72, 79, 72, 69])
  game.move(:horn, 69)
  expect game.score.streak == 4 and game.score.purrs == 220
}

// The cello sours after the eighth landing, so that the streak is 3 before the last.
fn at_last_landing() -> Game {
  keys: List<Note> = [72, 79, 72, 79, 48, 72, 55, 79, 48, 72, 60, 69]
  var game = Game(:lullaby, 1)
  stroll_until(edit game, keys, 7 * 6400 + 100)
  game.move(:cello, 61)
  stroll_until(edit game, keys, 7 * 6400 + 6200)
  game.move(:cello, 60)
  stroll_until(edit game, keys, 11 * 6400)
  game
}

test "the last landing's wish pays double" {
  var game = at_last_landing()
  before = game.score.purrs
  game.move(:horn, 69)
  expect game.score.streak == 4 and game.score.purrs == before + 30 + 200
}

test "a piece doesn't wait for its last wish, and that can't be granted afterward" {
  var game = at_last_landing()
  game.move(:clarinet, 74)
  game.move(:horn, 69)
  wait(edit game, 6300)
  expect game.wish is not none and not game.is_over()
  wait(edit game, 100)
  expect game.wish is none and game.is_over()
  game.move(:clarinet, 76)
  expect game.grants.is_empty()
}

test "a landing with no way to any chord doesn't use up the next one's wish" {
  expect lullaby_of([72, 79, 72, 79, 57]).wishful_landings.is_empty()
  game = lullaby_of([72, 79, 72, 79, 57, 72])
  expect wished(game) == "Miso: F major or A minor" and game.ensemble.is_in_harmony()
}

test "a kind with no way is left out" {
  game = lullaby_of([72, 79, 72, 79, 51])
  expect wished(game) == "Pepper: C minor" and signs(game) == ["clarinet 75 moon"]
}

test "the last landing has a wish even straight after another" {
  keys: List<Note> = [72, 79, 72, 79, 48, 72, 55, 72, 48, 72, 57]
  expect lullaby_of(keys + [84]).wishful_landings == [11, 12]
}

test "the coach explains a wish once nobody owes, by the signs that are showing" {
  var game = lullaby_of([72, 79, 69])
  expect coach.says(game).starts_with("The horn clashes with Miso")
  game.move(:clarinet, 74)
  game.move(:horn, 69)
  expect coach.says(game) == "Miso wishes for F major or A minor. Step to a moon!"

  game = lullaby_of([72, 79, 72, 79, 57, 72])
  expect coach.says(game) == "Miso wishes for F major or A minor. Step to a sun or a moon!"

  // No voice is near E or F now.
  game.move(:clarinet, 81)
  game.move(:horn, 60)
  expect coach.says(game) == "Miso wishes for F major or A minor, but that's too far from here."
}

test "the rehearsal has no wishes" (seed: u8) {
  var demo = Demo(seed)
  for _ in 0..300 { demo.advance(250) }
  expect demo.game.hops_made() == 12 and demo.game.wishful_landings.is_empty()
}

test "a player who follows either sign grants every wish in three steps, and starts no debt" (
  piece: Piece,
  seed: u16,
) {
  var game = Game(piece, seed), rng = random.new(seed)
  while not game.is_over() {
    game.advance(250)
    if copy game.wish is some(open) {
      chord = open.chords[rng.below(open.chords.size)]
      for _ in 0..3 {
        ahead = (game.wish?.signs(game.ensemble) else []).filter(sign => sign.chord == chord)
        if ahead.is_empty() { break }
        (step, debtors) = (ahead[rng.below(ahead.size)].move, game.ensemble.debtors())
        game.move(step.voice, step.to)
        expect game.ensemble.debtors() == debtors.filter(voice => voice != step.voice)
      }

      expect game.wish is none and game.grants.last()?.chord == chord
    }

    take_advice(edit game)
  }

  expect game.grants.size == game.wishful_landings.size
}

test "the recording marks the chord that granted a wish, and not the same chord later" {
  var game = lullaby_of([72, 79, 69])
  for to in [69, 67, 69] { game.move(:horn, Note(to)) }
  expect link.write(game.recording) == "2tm__2tmy_2tm5_2tmv_M2vmv_2tmv_2vmv_"
}

test "every move's forecast names the chord that it sounds, and knows if it grants the wish" (
  acts: List<Act>,
) {
  var game = lullaby_of([72, 79, 69])
  for act in acts.flat_map(expand) { perform(edit game, act) }
  for voice in Voice.all {
    for to in voice.notes() {
      said = forecast.of(game.ensemble, game.wish, voice, to)
      var after = copy game
      after.move(voice, to)
      expect said.chord == chord.of(after.ensemble.sounding().notes())
      expect said.words().contains("Grants the wish") == (after.grants.size > game.grants.size)
    }
  }
}

fn notes(game: Game) -> List<Note> { Voice.all.map(voice => game.ensemble.part(voice).note) }

// This watches only the notes and the landings.
test "however it's played, Oops restores the notes from before the last move, once, until a landing" (
  piece: Piece,
  seed: u8,
  acts: List<Act>,
) {
  var game = Game(piece, seed), earlier: List<Note>? = none
  for act in acts.flat_map(expand) {
    before = copy game
    perform(edit game, act)
    if act is :oops {
      expect notes(game) == (earlier.take() else notes(before))
      expect game.now == before.now and game.hop == before.hop
    } else if game.hops_made() > before.hops_made() {
      earlier = none
    } else if notes(game) != notes(before) {
      earlier = notes(before)
    }

    expect (game.way_back is none) == (earlier is none)
  }
}

test "Oops after a leap into a clash leaves the debt, since only a small step settles one" {
  var game = Game(:lullaby, 1)
  game.move(:cello, 66)
  wait(edit game, 500)
  game.take_back()
  expect notes(game) == [76, 67, 60] and game.ensemble.part(:cello).deadlines() == [6000]
  expect coach.says(game).starts_with("The clash has gone, but the cello still owes a small step.")
}

test "Oops after a slip doesn't restart the timer that was running" {
  var game = lullaby_of([71])
  game.move(:cello, Note(each(61, 55)))
  wait(edit game, 1000)
  game.take_back()
  expect notes(game) == [76, 67, 60] and cello_debts(game) == [6000]
}

test "Oops back into a clash owes again, and the landing is neither unpaid nor paid twice" {
  var game = lullaby_of([71])
  game.move(:cello, 59)
  wait(edit game, 1000)
  game.take_back()
  expect cello_debts(game) == [7000] and game.score.purrs == 30
  game.move(:cello, 59)
  expect verdicts(game) == ["intentional"] and game.score.purrs == 30
}

test "a voice that has gone sour since its slip is heard again after Oops" {
  var game = lullaby_of([72])
  game.move(:cello, 66)
  wait(edit game, 6000)
  expect game.ensemble.sounding().voice(:cello) is none
  game.take_back()
  expect game.ensemble.sounding().voice(:cello) == 60 and game.ensemble.is_in_harmony()
}

test "a tap that only brings a silent voice back isn't the last move" {
  var game = lullaby_of([71])
  game.move(:clarinet, 79)
  wait(edit game, 6000)
  game.move(:cello, 60)
  game.take_back()
  expect notes(game) == [76, 67, 60] and game.ensemble.sounding().voice(:cello) == 60
}

test "Oops keeps a wish that the slip granted, and the recording has both chords" {
  var game = lullaby_of([72, 79, 69])
  game.move(:horn, 69)
  game.take_back()
  expect game.score.purrs == 140 and game.wish is none
  expect link.write(game.recording) == "2tm__2tmy_2tm5_2tmv_M2vmv_2tmv_"
}

test "Oops grants a wish if it settles the last debt on the wish's chord" {
  var game = lullaby_of([72, 79, 69])
  game.move(:horn, 72)
  game.move(:horn, 71)
  expect game.ensemble.debtors() == [:horn] and game.grants.is_empty()
  game.take_back()
  expect game.grants.map(it => it.chord.words()) == ["A minor"] and game.score.purrs == 140
}
