// What each of several fingers presses, written from README.md's rule. It uses none of the page's
// code.

// A `row` is a voice's place in `voices`.
pub type Place =
  | arrow(row: Int, size: Int)
  | oops
  | rail(row: Int, note: Int)
  | idle(selector: Text)

pub const lowest: List<Int> = [64, 55, 48]

// `pressing` is where it landed, unless that was a button that was off or a pin that it has lost.
pub data Finger { number: Int, pressing: Place?, over: Place }

pub data Model { notes: List<Int>, way_back: (Int, Int)?, fingers: List<Finger> = [] }

pub fn Model.is_on(self, place: Place) -> Bool {
  match place {
    :arrow(row, size) => 0 <= @notes[row] + size - lowest[row] <= 20
    :oops => @way_back is not none
    :rail(row, _) => not @fingers.any(finger => finger.holds(row))
    :idle(_) => false
  }
}

fn Finger.holds(self, row: Int) -> Bool { @pressing is some(:rail(held, _)) and held == row }

fn Model.move(edit self, row: Int, to: Int) {
  if to != @notes[row] { @way_back = (row, @notes[row]) }
  @notes[row] = to
  for edit finger in @fingers {
    if finger.holds(row) { finger.pressing = none }
  }
}

pub fn Model.lift(edit self, finger: Finger) {
  @fingers.retain(other => other.number != finger.number)
  if finger.pressing != finger.over or not @is_on(finger.over) { return }
  match finger.over {
    :arrow(row, size) => @move(row, @notes[row] + size)
    :rail(row, note) => @move(row, note)
    :oops => if copy @way_back is some((row, note)) {
      @move(row, note)
      @way_back = none
    }
    :idle(_) => {}
  }
}
