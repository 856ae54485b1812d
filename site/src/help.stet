// The rules, for anyone who wants to know why.
import widgets/dialog
import widgets/shortcuts { KeyCaps }
import ./keyboard
import ./pitch
import ./players { Voice }

pub view Help(on.close) {
  <dialog.Dialog aria-label="How it works" on.close={on.close()} class="help">
    <h2 tabindex="-1" autofocus>"How it works"</h2>
    <h3>"Clashes"</h3>
    <p>
      "From one key to the next, black or white, is a semitone. Two notes clash when they're one of the red distances apart. Every other distance fits."
    </p>
    <ol class="ruler" aria-label="Distances in semitones">
      for semitones in 1..=pitch.highest - pitch.lowest {
        <li class.harsh={pitch.is_harsh(semitones)}>
          "{semitones}"
          if pitch.is_harsh(semitones) { <span class="sr-only">" clashes"</span> }
        </li>
      }
    </ol>
    <h3>"Debts"</h3>
    <p>
      "A voice that clashes is in debt, and every landing that clashes with it adds another debt, with a timer of its own. The ring shows the one that's due first. They're all settled by one step of one or two semitones, to a note that fits everyone who's playing. A leap won't do, and nor will waiting for the kitten to leave. A timer that runs out ends your streak. If the voice has no other debt, it goes sour, and is silent until you move it or a kitten lands."
    </p>
    <h3>"Purrs"</h3>
    <p>
      "Each paw step earns 10 purrs for every different note in the chord that resolves it, and a streak multiplies that by up to four. It's paid once all three voices are playing and none owes. A step always gets a whole timer's time, and after that it goes sour as soon as a timer runs out or a voice is silent. You can also move a voice early, while the kitten is still crouching."
    </p>
    <h3>"Wishes"</h3>
    <p>
      "From the third landing on, a kitten may wish for a chord: a sunny major one or a moonlit minor one. Choose your mood, and follow its suns or moons, which mark the next step of the shortest way there. The wish is granted when everyone is playing just that chord's three notes, in any octaves, and nobody owes. That earns 50 purrs times your multiplier, and double after the last landing. A wish lasts until a kitten lands or the piece ends, and missing it costs nothing."
    </p>
    <h3>"Moving a voice"</h3>
    <p>
      "Drag its pin, tap a spot on its rail, or use the arrow buttons. These keys press the arrows, from left to right, and Escape pauses."
    </p>
    <ul class="keys">
      for voice in Voice.all {
        <li>
          {voice.title}
          for command in keyboard.commands_of(voice) key command.label {
            <KeyCaps keys={command.keys}/>
          }
        </li>
      }
    </ul>
    <h3>"Taking a move back"</h3>
    <p>
      "If your finger slips, press Oops, or Backspace, and the voice that you last moved returns to the note that it came from. It goes back one move only, and can't take back a move from before the latest landing. The way back counts as a move, so if it's a leap, a voice that owes still needs its small step."
    </p>
    <button class="primary" on.click={on.close()}>"Got it"</button>
  </dialog.Dialog>
}
