// How intentional the stroll has sounded so far.

// A paw step is pending from when it lands until it's paid for or spoiled. It has had the piece's
// whole time at `due_at`, and can't be spoiled before then.
pub type Verdict = pending(due_at: Int) | intentional | sour

pub table Verdict.name(self) -> Str {
  :pending(_)  => "pending"
  :intentional => "intentional"
  :sour        => "sour"
}

const purrs_per_tone = 10
const steps_per_level = 4
const top_multiplier = 4
const purrs_per_wish = 50

pub type Score {
  pub readonly steps: List<Verdict> = [],
  pub readonly purrs: Int = 0,
  // The paw steps that have been made intentional since the last sour note.
  pub readonly streak: Int = 0,
}
  claim @streak >= 0

pub fn Score.new() -> Score {
  claim result.steps.is_empty() and result.purrs == 0 and result.streak == 0

  Score {}
}

// The steps once those that were waiting have been paid for.
pub spec fn paid(steps: [Verdict]) -> [Verdict] {
  steps.map(step => if step is :pending(_) { :intentional } else { step })
}

// The steps once those that were waiting, and had had their whole time by `time`, have gone sour.
pub spec fn spoiled(steps: [Verdict], time: Int) -> [Verdict] {
  steps.map(step => if step is :pending(due_at) and due_at <= time { :sour } else { step })
}

// What `count` steps in a row earn, with a chord of `tones` different notes. The figures are
// README.md's, and are written out so that the constants above are checked too.
pub spec fn earnings(streak: Int, count: Int, tones: Int) -> Int {
  range_list(streak, streak + count).sum(run => 10 * tones * min(1 + run / 4, 4))
}

pub spec fn wish_earnings(streak: Int, is_last: Bool) -> Int {
  min(1 + streak / 4, 4) * if is_last { 100 } else { 50 }
}

pub fn Score.count(self, verdict: Verdict) -> Size { @steps.count(step => step == verdict) }

pub fn Score.waiting(self) -> Size { @steps.count(step => step is :pending(_)) }

pub fn Score.multiplier(self) -> Int { min(1 + @streak / steps_per_level, top_multiplier) }

// It's rounded down, so that only a perfect performance gets 100.
pub fn Score.percent_intentional(self) -> Int {
  spec saved = @steps.count(step => step == :intentional)
  claim if @steps.is_empty() {
    result == 0
  } else {
    0 <= 100 * saved - result * @steps.size < @steps.size
  }

  claim (result == 100) == (not @steps.is_empty() and @steps.all(step => step == :intentional))

  if @steps.is_empty() { 0 } else { 100 * @count(:intentional) / @steps.size }
}

pub fn Score.stars(self) -> Int {
  spec saved = @steps.count(step => step == :intentional)
  claim result == [40, 75, 100].count(percent => saved > 0 and 100 * saved >= percent * @steps.size)

  match @percent_intentional() {
    100 => 3
    75..=99 => 2
    40..=74 => 1
    else => 0
  }
}

pub fn Score.add_step(edit self, due_at: Int) {
  claim @steps == old @steps + [:pending(due_at)]
  claim @purrs == old @purrs and @streak == old @streak

  @steps.push(:pending(due_at))
}

// Pays for each pending step, by the number of different tones in the chord that resolved it.
pub fn Score.resolve(edit self, tones: Size) {
  spec waiting = (old @steps).count(step => step is :pending(_))
  claim @steps == paid(old @steps) and @streak == old @streak + waiting
  claim @purrs == old @purrs + earnings(old @streak, waiting, tones)

  // A step is paid for just once, so making clashes in order to settle them earns nothing.
  claim every step in @steps { step is not :pending(_) }
  claim if waiting == 0 { @purrs == old @purrs }
  claim @purrs >= old @purrs

  for _ in 0..@waiting() {
    @purrs += tones * purrs_per_tone * @multiplier()
    @streak += 1
  }

  @steps = @steps.map(step => if step is :pending(_) { :intentional } else { step })
}

// Pays for a wish, and gives the amount. The last landing's is worth double.
pub fn Score.pay_for_wish(edit self, is_last: Bool) -> Int {
  claim result == wish_earnings(@streak, is_last) and @purrs == old @purrs + result
  claim @steps == old @steps and @streak == old @streak

  purrs = purrs_per_wish * @multiplier() * if is_last { 2 } else { 1 }
  @purrs += purrs
  purrs
}

// Ends the streak, and spoils the steps that had had their whole time by `time`.
pub fn Score.sour(edit self, time: Int) {
  claim @steps == spoiled(old @steps, time) and @streak == 0 and @purrs == old @purrs

  @streak = 0
  @steps =
    @steps.map(step => if step is :pending(due_at) and due_at <= time { :sour } else { step })
}
