// The duet of the last piece that was finished in this browser.
import json { Json }
import storage
import ./game { Game }
import ./link

// It's spelled as in a link, and is refused for the same damage.
data Kept { letters: Text = "" }
Kept is Json

live kept = storage.slot("last_duet", Kept {})

// It's none if nothing is kept, or if that can't be read.
pub live recording = link.read(@kept.value.letters)

pub fn keep(game: Game) {
  require game.is_over()

  @kept.set(Kept { letters: link.write(game.recording) })
}
