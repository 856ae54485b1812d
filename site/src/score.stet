// How intentional the stroll has sounded so far.

// A paw step is pending from when it lands until the voices are in harmony or a debt sours.
pub type Verdict = pending | intentional | sour

const purrs_per_tone = 10
const steps_per_level = 4
const top_multiplier = 4

pub type Score {
  pub readonly steps: List<Verdict> = [],
  pub readonly purrs: Int = 0,
  // The paw steps that have been made intentional since the last sour note.
  pub readonly streak: Int = 0,
}
  claim @streak >= 0

pub fn Score.new() -> Score { Score {} }

pub fn Score.count(self, verdict: Verdict) -> Size { @steps.count(step => step == verdict) }

pub fn Score.multiplier(self) -> Int { min(1 + @streak / steps_per_level, top_multiplier) }

// It's rounded down, so that only a perfect performance gets 100.
pub fn Score.percent_intentional(self) -> Int {
  if @steps.is_empty() { 0 } else { 100 * @count(:intentional) / @steps.size }
}

pub fn Score.stars(self) -> Int {
  match @percent_intentional() {
    100 => 3
    75..=99 => 2
    40..=74 => 1
    else => 0
  }
}

pub fn Score.add_step(edit self) { @steps.push(:pending) }

// Pays for each pending step, by the number of different tones in the chord that resolved it.
pub fn Score.resolve(edit self, tones: Size) {
  // A step is paid for just once, so making clashes in order to settle them earns nothing.
  claim every step in @steps { step != :pending }
  claim if not (old @steps).has(:pending) { @purrs == old @purrs }
  claim @purrs >= old @purrs

  for _ in 0..@count(:pending) {
    @purrs += tones * purrs_per_tone * @multiplier()
    @streak += 1
  }

  @judge_pending(:intentional)
}

pub fn Score.sour(edit self) {
  @streak = 0
  @judge_pending(:sour)
}

fn Score.judge_pending(edit self, verdict: Verdict) {
  @steps = @steps.map(step => if step == :pending { verdict } else { step })
}
