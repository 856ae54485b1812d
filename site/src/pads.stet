// The arrow buttons, for anyone who'd rather not drag, and Oops.
import icons { Icon }
import widgets/shortcuts { Command, KeyCaps }
import ./advice
import ./arrow { Arrow }
import ./controls
import ./ensemble { Ensemble }
import ./finger_button { FingerButton }
import ./forecast
import ./keyboard
import ./players { Voice }
import ./session
import ./stage/emblems { Emblem }
import ./stage/pins { Instrument }

// `on.reach` hears of each arrow that gets the focus.
pub view Pads(ensemble: Ensemble, on.reach: Arrow) {
  <div class="pads">
    for voice in Voice.all.reversed() {
      <div
        class="voice by-{voice.name}"
        class.owing={ensemble.part(voice).owes()}
        role="group"
        aria-label={voice.title}
      >
        <svg viewBox="-24 -24 48 48" aria-hidden="true">
          <circle r="24"/><Instrument voice={voice}/>
        </svg>
        for command in keyboard.commands_of(voice) key command.label {
          <Pad ensemble={ensemble} command={command} on.reach={on.reach(command.id)}/>
        }
      </div>
    }
    <Oops/>
  </div>
}

view Oops() {
  <FingerButton
    class="plain oops"
    aria-keyshortcuts="Backspace"
    is_on={session.game.way_back is not none}
    on.press={controls.take_back()}
  >
    <Icon name={icons.undo_2}/>{keyboard.oops.label}
  </FingerButton>
}

view Pad(ensemble: Ensemble, command: Command<Arrow>, on.reach) {
  Arrow { voice, semitones } = command.id
  to = command.id.destination(ensemble)
  chevron = if semitones < 0 { "‹" } else { "›" }
  settles = to is some(note) and advice.ways_out(ensemble, voice).has(note)
  words = to.map(note => forecast.of(ensemble, session.wish, voice, note).words())
  toward =
    session.signs.filter(it => it.move.voice == voice and it.move.to == to).map(it => it.chord)

  // A screen reader can't see the suns and moons.
  directions = toward.map(chord => " · Toward {chord.words()}").join("")

  <FingerButton
    class="plain arrow"
    class.settles={settles}
    aria-label={command.label}
    aria-description={words.map(said => said + directions)}
    is_on={to is not none}
    on.press={controls.take_step(command.id)}
    on.focus={on.reach()}
  >
    <span class="face">
      <b>{chevron.repeat(semitones.abs())}</b>
      <KeyCaps keys={command.keys}/>
      for chord in toward key chord.mood {
        <span class="toward is-{chord.mood.name}"><Emblem mood={chord.mood}/></span>
      }
    </span>
  </FingerButton>
}
