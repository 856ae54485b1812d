// Plays generated games on the page, beside a referee who knows only README.md's rules. The referee
// uses none of the page's code, and takes from the page only where each kitten said it would land.
import random
import test_tabs { BrowserTab, css, wait }
import ../wish_model { Position }
import ./support/helpers { is_clash, is_named_truly, note_at, notes_of, signs_in, voices, ways_out }
import ./support/setups { start }

with test_tabs

// These are in milliseconds, and the piece is Zoomies.
const frame_time = 200
const debt_time = 3200
const hops = 28

const kittens: List<Text> = ["miso", "pepper"]
const sizes: List<Int> = [-2, -1, 1, 2]
const ranges: List<(Int, Int)> = [(64, 84), (55, 75), (48, 68)]

// `debts` has the time that's left on each, and `age` is the time since a landing.
data Seat { note: Int, debts: List<Int> = [], is_silent: Bool = false }
data Landing { verdict: Text = "pending", age: Int = 0 }

data Referee {
  seats: List<Seat> = [Seat { note: 76 }, Seat { note: 67 }, Seat { note: 60 }],
  paws: List<Int?> = [none, none],
  landings: List<Landing> = [],
  streak: Int = 0,
  purrs: Int = 0,
  // The chords of the wish that's open, and whether the latest landing made one.
  offers: List<Text> = [],
  has_wished: Bool = false,
  // The row that was last moved and the note that it came from, while Oops is on.
  last_move: (Int, Int)? = none,
}

fn Referee.heard(self, without: Int? = none) -> List<Int> {
  playing = [0, 1, 2].filter(row => row != without and not @seats[row].is_silent)
  playing.map(row => @seats[row].note) + @paws.filter_map(paw => paw)
}

fn Referee.fits(self, row: Int, note: Int) -> Bool {
  ranges[row].0 <= note <= ranges[row].1
    and not @heard(without: row).any(other => is_clash(note, other))
}

fn Referee.step(edit self, row: Int, to: Int) {
  if not (ranges[row].0 <= to <= ranges[row].1) { return }
  var debts = copy @seats[row].debts
  if @fits(row, to) { debts.clear() } else if debts.is_empty() { debts.push(debt_time) }
  @last_move = (row, @seats[row].note)
  @seats[row] = Seat { note: to, debts }
  @pay()
  if @position()?.made() is some(chord) and @offers.has(chord) {
    @purrs += 50 * min(1 + @streak / 4, 4) * if @landings.size == hops { 2 } else { 1 }
    @offers = []
  }
}

// These games are played with keys, so the way back is always a small step.
fn Referee.oops(edit self) {
  (row, from) = copy @last_move else return
  @step(row, from)
  @last_move = none
}

// It's none while a voice is silent.
fn Referee.position(self) -> Position? {
  if @seats.any(seat => seat.is_silent) { return none }
  Position {
    notes: @seats.map(seat => seat.note),
    owes: @seats.map(seat => not seat.debts.is_empty()),
    keys: @paws.filter_map(paw => paw),
  }
}

fn Referee.pass_frame(edit self, landing: (Int, Int)?) {
  var has_run_out = false
  for edit seat in @seats {
    left = seat.debts.map(time => time - frame_time)
    seat.debts = left.filter(time => time > 0)
    if seat.debts.size < left.size {
      has_run_out = true
      seat.is_silent = seat.debts.is_empty()
    }
  }

  if has_run_out { @streak = 0 }
  spoils = has_run_out or @seats.any(seat => seat.is_silent)
  for edit it in @landings {
    it.age += frame_time
    if spoils and it.verdict == "pending" and it.age >= debt_time { it.verdict = "sour" }
  }

  if landing is some((kitten, key)) {
    @paws[kitten] = key
    @last_move = none
    @landings.push(Landing {})
    for row in 0..3 {
      Seat { note, debts, is_silent } = copy @seats[row]
      owes = if is_silent { not @fits(row, note) } else { is_clash(note, key) }
      @seats[row] = Seat { note, debts: if owes { debts + [debt_time] } else { debts } }
    }

    may_wish = @landings.size >= 3 and (not @has_wished or @landings.size == hops)
    @offers = if may_wish { @position()?.offers() else [] } else { [] }
    @has_wished = not @offers.is_empty()
  }

  @pay()
}

fn Referee.pay(edit self) {
  if @seats.any(seat => seat.is_silent or not seat.debts.is_empty()) { return }
  while @landings.find_where(it => it.verdict == "pending") is some(at) {
    @landings[at].verdict = "intentional"
    @purrs += 10 * Set.of(@heard().map(note => note % 12)).size * min(1 + @streak / 4, 4)
    @streak += 1
  }
}

fn Referee.check(self, tab: BrowserTab) {
  for row, voice in voices {
    seat = @seats[row]
    expect note_at(tab, ".pin.by-{voice}") == seat.note
    expect notes_of(tab, [voice]).first() == if seat.is_silent { none } else { seat.note }
    expect tab.texts(css(".pin.by-{voice} .timer")).first()
      == seat.debts.min().map(left => "{left.ceil_div(1000)}")
    is_warned = not seat.is_silent and target_of(tab) is some(key) and is_clash(seat.note, key)
    expect (tab.count(css(".pin.by-{voice} .threat")) == 1) == is_warned
    if seat.debts.min() is some(left) {
      expect tab.attribute(css(".pin.by-{voice} .timer .left"), "stroke-dasharray")
        == "{(100.0 * F64(left) / F64(debt_time)).to_fixed(1)} 100"
      expect ways_out(tab, voice)
        == sizes.map(size => seat.note + size).filter(to => @fits(row, to))
    }
  }

  expect kittens.map(kitten => notes_of(tab, [kitten]).first()) == @paws
  expect tab.texts(css(".purrs > *"))
    == ["Streak {@streak} · ×{min(1 + @streak / 4, 4)}", "{@purrs.with_commas()} purrs"]
  for verdict in ["pending", "intentional", "sour"] {
    expect tab.count(css("[data-verdict={verdict}]"))
      == @landings.count(it => it.verdict == verdict)
  }

  expect tab.texts(css(".wish strong")) == @offers
  expect signs_in(tab) == (@position()?.signs(@offers) else [])
  expect tab.is_enabled(css(".oops")) == (@last_move is not none)
  expect is_named_truly(tab)
}

fn target_of(tab: BrowserTab) -> Int? {
  if tab.count(css(".target")) == 1 { note_at(tab, ".target") } else { none }
}

fn pass_frame(tab: BrowserTab, edit referee: Referee) {
  target = target_of(tab)
  hopper =
    kittens.find_where(it => tab.count(css(".cat.by-{it}:is(.is-crouching, .is-leaping)")) > 0)
  wait(Duration.from_ms(frame_time))
  if target is some(key) and hopper is some(kitten) and tab.count(css(".target")) == 0 {
    referee.pass_frame((kitten, key))
  } else {
    referee.pass_frame(none)
  }
}

fn press_key(tab: BrowserTab, edit referee: Referee, row: Int, column: Int) {
  tab.press(["qwer", "asdf", "zxcv"][row][column..column + 1])
  referee.step(row, referee.seats[row].note + sizes[column])
}

fn settle_debts(tab: BrowserTab, edit referee: Referee) {
  for row in 0..3 {
    if referee.seats[row].debts.is_empty() { continue }
    column =
      sizes.find_where(size => referee.fits(row, referee.seats[row].note + size)) else continue
    press_key(tab, edit referee, row, column)
  }
}

type Act = press(row: Int, column: Int) | settle | dawdle | pause | oops

fn play(acts: [Act]) -> Referee {
  tab = start("Zoomies", frame_rate: 1000 / frame_time)
  var referee = Referee {}
  for act in acts {
    match act {
      :press(row, column) => press_key(tab, edit referee, row, column)
      :settle => settle_debts(tab, edit referee)
      :dawdle => for _ in 0..6 { pass_frame(tab, edit referee) }
      :oops => {
        tab.press("backspace")
        referee.oops()
      }
      :pause => {
        tab.press("escape")
        tab.press("backspace")
        wait(5s)
        referee.check(tab)
        tab.click("Carry on")
      }
    }

    referee.check(tab)
    pass_frame(tab, edit referee)
    referee.check(tab)
  }

  referee
}

// A game on the page takes seconds, so this plays a few long ones and not hundreds of short ones.
test "the page agrees with the referee, however it's played" {
  set_time_limit(120s)
  var rng = random.new(each(0..4))
  _ = play(List.filled_by(60, _ => match rng.below(12) {
    0 => Act.pause
    1..=2 => :dawdle
    3..=5 => :settle
    6..=7 => :oops
    else => :press(rng.below(3), rng.below(4))
  }))
}

// Those games are too careless to reach the top multiplier.
test "the page agrees with the referee through a long streak, and the sour note that ends it" {
  set_time_limit(120s)
  careful = List.filled(32, 0).flat_map(_ => [Act.dawdle, :settle])
  referee = play(careful + [:dawdle, :pause, :dawdle, :dawdle, :dawdle, :dawdle])
  verdicts = referee.landings.map(it => it.verdict)
  expect verdicts[..16].all(verdict => verdict == "intentional") and verdicts.has("sour")
}
