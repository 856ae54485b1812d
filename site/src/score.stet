// How intentional the stroll has sounded so far.

// A landing is pending until it's paid for or spoiled. It has had the piece's whole time at
// `due_at`, and can't be spoiled before then.
pub type Verdict = pending(due_at: Int) | intentional | sour

pub table Verdict.name(self) -> Str {
  :pending(_)  => "pending"
  :intentional => "intentional"
  :sour        => "sour"
}

const purrs_per_tone = 10
const landings_per_level = 4
const top_multiplier = 4
const purrs_per_wish = 50

pub type Score {
  // There's one for each landing, in order.
  pub readonly verdicts: List<Verdict> = [],
  pub readonly purrs: Int = 0,
  // The landings that have been made intentional since the last sour note.
  pub readonly streak: Int = 0,
}
  claim @streak >= 0

pub fn Score.new() -> Score {
  claim result.verdicts.is_empty() and result.purrs == 0 and result.streak == 0

  Score {}
}

// The verdicts once the landings that were waiting have been paid for.
pub spec fn paid(verdicts: [Verdict]) -> [Verdict] {
  verdicts.map(verdict => if verdict is :pending(_) { :intentional } else { verdict })
}

// The verdicts once the waiting landings that had had their whole time by `time` have gone sour.
pub spec fn spoiled(verdicts: [Verdict], time: Int) -> [Verdict] {
  verdicts.map(it => if it is :pending(due_at) and due_at <= time { :sour } else { it })
}

// What `count` landings in a row earn, with a chord of `tones` different notes. The figures are
// README.md's, and are written out so that the constants above are checked too.
pub spec fn earnings(streak: Int, count: Int, tones: Int) -> Int {
  range_list(streak, streak + count).sum(run => 10 * tones * min(1 + run / 4, 4))
}

pub spec fn wish_earnings(streak: Int, is_last: Bool) -> Int {
  min(1 + streak / 4, 4) * if is_last { 100 } else { 50 }
}

pub fn Score.count(self, verdict: Verdict) -> Size { @verdicts.count(it => it == verdict) }

pub fn Score.waiting(self) -> Size { @verdicts.count(verdict => verdict is :pending(_)) }

pub fn Score.multiplier(self) -> Int { min(1 + @streak / landings_per_level, top_multiplier) }

// It's rounded down, so that only a perfect performance gets 100.
pub fn Score.percent_intentional(self) -> Int {
  spec saved = @verdicts.count(verdict => verdict == :intentional)
  claim if @verdicts.is_empty() {
    result == 0
  } else {
    0 <= 100 * saved - result * @verdicts.size < @verdicts.size
  }

  claim (result == 100)
    == (not @verdicts.is_empty() and @verdicts.all(verdict => verdict == :intentional))

  if @verdicts.is_empty() { 0 } else { 100 * @count(:intentional) / @verdicts.size }
}

pub fn Score.stars(self) -> Int {
  spec saved = @verdicts.count(verdict => verdict == :intentional)
  claim result
    == [40, 75, 100].count(percent => saved > 0 and 100 * saved >= percent * @verdicts.size)

  match @percent_intentional() {
    100 => 3
    75..=99 => 2
    40..=74 => 1
    else => 0
  }
}

pub fn Score.add_landing(edit self, due_at: Int) {
  claim @verdicts == old @verdicts + [:pending(due_at)]
  claim @purrs == old @purrs and @streak == old @streak

  @verdicts.push(:pending(due_at))
}

// Pays for each pending landing, by the number of different tones in the chord that resolved it.
pub fn Score.resolve(edit self, tones: Size) {
  spec waiting = (old @verdicts).count(verdict => verdict is :pending(_))
  claim @verdicts == paid(old @verdicts) and @streak == old @streak + waiting
  claim @purrs == old @purrs + earnings(old @streak, waiting, tones)

  for _ in 0..@waiting() {
    @purrs += tones * purrs_per_tone * @multiplier()
    @streak += 1
  }

  @verdicts = @verdicts.map(verdict => if verdict is :pending(_) { :intentional } else { verdict })
}

// Pays for a wish, and gives the amount. The last landing's is worth double.
pub fn Score.pay_for_wish(edit self, is_last: Bool) -> Int {
  claim result == wish_earnings(@streak, is_last) and @purrs == old @purrs + result
  claim @verdicts == old @verdicts and @streak == old @streak

  purrs = purrs_per_wish * @multiplier() * if is_last { 2 } else { 1 }
  @purrs += purrs
  purrs
}

// Ends the streak, and spoils the landings that had had their whole time by `time`.
pub fn Score.sour(edit self, time: Int) {
  claim @verdicts == spoiled(old @verdicts, time) and @streak == 0 and @purrs == old @purrs

  @streak = 0
  @verdicts =
    @verdicts.map(it => if it is :pending(due_at) and due_at <= time { :sour } else { it })
}
