// When a click changes the screen, the rest of a double click mustn't press what has appeared.
import ./concert { Phase }
import ./session

const longest_gap = 300ms

var just_clicked_in: Phase? = none

// While this is true, the page takes no presses from a mouse or a finger.
pub live would_stray = @just_clicked_in is some(phase) and phase != session.phase

pub action note_click() {
  restart if running

  @just_clicked_in = session.phase
  await sleep(longest_gap)
  @just_clicked_in = none
}

// If the screen changes after this, it wasn't the click that changed it.
pub fn note_key() { @just_clicked_in = none }
