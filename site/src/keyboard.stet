// The keys that play a piece.
import widgets/shortcuts { Command, Keys }
import ./arrow { Arrow, arrows_of }
import ./controls
import ./double_click
import ./players { Voice }
import ./session

// Each voice has a row of the keyboard, in the same order as the rails.
const rows: List<List<Keys>> = [["q", "w", "e", "r"], ["a", "s", "d", "f"], ["z", "x", "c", "v"]]

const commands: List<Command<Arrow>> = Voice.all.flat_map(commands_of)
pub const oops = Command { id: (), label: "Oops", keys: "backspace" }

var listener = shortcuts.Listener()

pub fn commands_of(voice: Voice) -> List<Command<Arrow>> {
  arrows = arrows_of(voice)
  List.filled_by(arrows.size, i => {
    Command { id: arrows[i], label: arrows[i].label(), keys: rows[Int(voice)][i] }
  })
}

pub fn press(event: KeyEvent) {
  double_click.note_key()

  // A key that's held down would run its voice off along the rail.
  if session.phase != :playing or event.repeat { return }
  if @listener.press(event, commands) is some(arrow) { controls.take_step(arrow) }
  if @listener.press(event, [oops]) is not none { controls.take_back() }
  if event.key == "Escape" {
    // Otherwise the same press would close the dialog that it opens.
    event.prevent_default()
    session.pause()
  }
}
