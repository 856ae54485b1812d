// Turns the screen's frames into whole milliseconds, without losing the fractions.
import ./game { Tick, longest_tick }

pub type Ticker { last_frame: Int }

pub fn start() -> Ticker { Ticker { last_frame: await next_frame() } }

// Waits for a frame. A stall counts as a short gap, so that it can't use up a debt's time.
pub fn Ticker.next(edit self) -> Tick {
  now = await next_frame()
  (now - replace(edit @last_frame, now)).clamp(0, longest_tick)
}

fn next_frame() -> Int {
  (await Window.next_frame()).to_int() else panic("a frame has a time")
}
