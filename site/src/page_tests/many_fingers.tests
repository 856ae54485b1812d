// Up to four fingers land, slide and lift at random, beside a model that's written from the
// README's rule. No time passes, so no kitten lands.
import random { Rng }
import test_tabs { BrowserTab, css }
import ./support/boxes { box_of, four_sizes, middle }
import ./support/helpers { notes_of, voices }
import ./support/setups { start }

with test_tabs

// A `row` is a voice's place in `voices`.
type Place = arrow(row: Int, size: Int) | oops | rail(row: Int, note: Int) | idle(selector: Text)

const lowest: List<Int> = [64, 55, 48]

// `pressing` is where it landed, unless that was a button that was off or a pin that it has lost.
data Finger { number: Int, pressing: Place?, over: Place }

data Model { notes: List<Int>, way_back: (Int, Int)?, fingers: List<Finger> = [] }

fn Model.is_on(self, place: Place) -> Bool {
  match place {
    :arrow(row, size) => 0 <= @notes[row] + size - lowest[row] <= 20
    :oops => @way_back is not none
    :rail(row, _) => not @fingers.any(finger => finger.holds(row))
    :idle(_) => false
  }
}

fn Finger.holds(self, row: Int) -> Bool { @pressing is some(:rail(held, _)) and held == row }

fn Model.move(edit self, row: Int, to: Int) {
  if to != @notes[row] { @way_back = (row, @notes[row]) }
  @notes[row] = to
  for edit finger in @fingers {
    if finger.holds(row) { finger.pressing = none }
  }
}

fn Model.lift(edit self, finger: Finger) {
  @fingers.retain(other => other.number != finger.number)
  if finger.pressing != finger.over or not @is_on(finger.over) { return }
  match finger.over {
    :arrow(row, size) => @move(row, @notes[row] + size)
    :rail(row, note) => @move(row, note)
    :oops => if copy @way_back is some((row, note)) {
      @move(row, note)
      @way_back = none
    }
    :idle(_) => {}
  }
}

// The cello starts near the top of its rail, so its upward arrows go on and off, as Oops does.
fn any_place(edit rng: Rng) -> Place {
  row = rng.below(3)
  match rng.below(9) {
    0 | 1 => :oops
    2 | 3 | 4 => :arrow(2, 1 + rng.below(2))
    5 | 6 => :arrow(row, [-2, -1, 1, 2][rng.below(4)])
    7 => :rail(row, lowest[row] + 16 + rng.below(5))
    else => :idle([".coach", ".chord-name strong", ".voice.by-horn > svg"][rng.below(3)])
  }
}

fn point_of(tab: BrowserTab, place: Place) -> (F64, F64) {
  selector = match place {
    :arrow(row, size) =>
      ".voice.by-{voices[row]} button:nth-of-type({if size < 0 { size + 3 } else { size + 2 }})"
    :oops => ".oops"
    :rail(row, note) => ".rail.by-{voices[row]} .stop:nth-of-type({note - lowest[row] + 1})"
    :idle(idle) => "{idle}"
  }

  middle(box_of(tab, selector))
}

test "each finger's press is one move, and no other touch is any, whatever the other fingers do" {
  set_time_limit(120s)
  (width, height) = four_sizes[each(0..4)]
  tab = start("Lullaby", has_touch: true)
  tab.resize(width, height)
  for _ in 0..3 { tab.press("v") }
  var model = Model { notes: [76, 67, 66], way_back: (2, 64) }, rng = random.new(width)
  for _ in 0..100 {
    number = 1 + rng.below(4)
    place = any_place(edit rng)
    (x, y) = point_of(tab, place)
    if model.fingers.find_where(it => it.number == number) is some(at) {
      finger = copy model.fingers[at]
      match rng.below(20) {
        0 => {
          tab.cancel_touch()
          model.fingers = []
        }
        1..=6 if finger.pressing is not some(:rail(_, _)) => {
          tab.finger_move(css("html"), x, y, finger: number)
          model.fingers[at].over = place
        }
        else => {
          tab.finger_up(finger: number)
          model.lift(finger)
        }
      }
    } else {
      tab.finger_down(css("html"), x, y, finger: number)
      pressing = if model.is_on(place) { some(copy place) } else { none }
      model.fingers.push(Finger { number, pressing, over: place })
    }

    expect notes_of(tab, voices) == model.notes and tab.is_enabled("Oops") == model.is_on(:oops)
  }
}
