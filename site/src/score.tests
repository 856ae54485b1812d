// Each mark is a landing. A digit resolves it to a chord of that many tones, "x" lets it sour, and
// "." leaves it pending.
fn after(marks: Str) -> Score {
  var score = Score()
  for mark in marks.chars {
    score.add_landing(0)
    if mark.to_digit(10) is some(tones) { score.resolve(tones) }
    if mark == 'x' { score.sour(0) }
  }

  score
}

test "richer chords earn more" { expect after("3").purrs == 30 and after("35").purrs == 80 }

test "every fourth landing of a streak raises the multiplier, up to four" {
  expect after("1111").purrs == 40 and after("11111").purrs == 60
  expect after("1".repeat(20)).purrs == 40 + 80 + 120 + 8 * 40
}

test "a sour note ends the streak and spoils the landings that were pending" {
  score = after("1111.x3")
  expect score.purrs == 70 and score.count(:sour) == 2 and score.percent_intentional() == 71
}

test "a sour note spares a landing that hasn't had its time" {
  var score = after("1")
  for due_at in [3200, 3201] { score.add_landing(due_at) }
  score.sour(3200)
  expect score.verdicts == [:intentional, :sour, :pending(3201)] and score.streak == 0
}

test "one chord can resolve several landings" {
  expect after(".4").purrs == 80 and after(".4").count(:intentional) == 2
}

test "stars are for 40, 75 and 100 percent" {
  expect ["", "1xx", "11xxx", "11x", "111x", "1"].map(marks => after(marks).stars())
    == [0, 0, 1, 1, 2, 3]
}
