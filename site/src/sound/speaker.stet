// The page's sound, and whether it's turned on.
import browser
import ../plain_chord { PlainChord }
import ../players { Sounding }
import ./band { Band }

pub var is_muted = false

var context: AudioContext? = none
var band: Band? = none

// A browser allows sound only after a click or a key press, so each one that starts music calls
// this.
pub action wake() {
  overlap if running

  if @is_muted { return }
  if @context is none and window.supports("AudioContext") {
    made = AudioContext()
    @band = Band(made)
    @context = made
  }

  // If the browser refuses, the game goes on in silence, and the next click tries again.
  if @context is some(made) {
    await made.resume() catch _ {}
  }
}

pub fn toggle_mute() {
  @is_muted = not @is_muted
  wake()
}

pub fn play(sounding: Sounding) {
  if edit @band is some(band) {
    band.play(if @is_muted { Sounding {} } else { sounding })
  }
}

pub fn ring(chord: PlainChord) {
  if not @is_muted and edit @band is some(band) { band.ring(chord) }
}

pub fn mark_beat(beat: Int) {
  if @band is some(band) { band.mark_beat(beat) }
}
