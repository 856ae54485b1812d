// Buttons and keys for the small steps, for anyone who'd rather not drag, and for Oops.
import icons { Icon }
import widgets/shortcuts { Command, KeyCaps, Keys }
import ./advice
import ./dragging
import ./ensemble { Ensemble }
import ./forecast
import ./pitch { Note }
import ./players { Voice }
import ./session
import ./stage/emblems { Emblem }
import ./stage/pins { Instrument }

pub data Arrow { voice: Voice, semitones: Int }

const sizes: List<Int> = [-2, -1, 1, 2]

// Each voice has a row of the keyboard, in the same order as the rails.
const rows: List<List<Keys>> = [["q", "w", "e", "r"], ["a", "s", "d", "f"], ["z", "x", "c", "v"]]

pub const commands: List<Command<Arrow>> = Voice.all.flat_map(commands_of)
pub const oops = Command { id: (), label: "Oops", keys: "backspace" }

pub fn commands_of(voice: Voice) -> List<Command<Arrow>> {
  List.filled_by(sizes.size, i => {
    way = if sizes[i] < 0 { "down" } else { "up" }
    Command {
      id: Arrow { voice, semitones: sizes[i] },
      label: "{voice.title} {way} {sizes[i].abs()}",
      keys: rows[Int(voice)][i],
    }
  })
}

// It's none for a step off the end of the rail.
fn destination(ensemble: Ensemble, arrow: Arrow) -> Note? {
  note = ensemble.part(arrow.voice).note + arrow.semitones
  if arrow.voice.can_reach(note) { Note(note) } else { none }
}

pub fn take_step(arrow: Arrow) {
  to = destination(session.game.ensemble, arrow) else return
  dragging.let_go_of(arrow.voice)
  session.move(arrow.voice, to)
}

pub fn take_back() {
  back = copy session.game.way_back else return
  dragging.let_go_of(back.voice)
  session.take_back()
}

pub view Pads(ensemble: Ensemble) {
  <div class="pads">
    for voice in Voice.all.reversed() {
      <div
        class="voice by-{voice.name}"
        class.owing={ensemble.part(voice).owes()}
        role="group"
        aria-label={voice.title}
      >
        <svg viewBox="-24 -24 48 48" aria-hidden="true">
          <circle r="24"/><Instrument voice={voice}/>
        </svg>
        for command in commands_of(voice) key command.label {
          <Pad ensemble={ensemble} command={command}/>
        }
      </div>
    }
    <Oops/>
  </div>
}

view Oops() {
  <FingerButton
    class="plain oops"
    aria-keyshortcuts="Backspace"
    is_on={session.game.way_back is not none}
    on.press={take_back()}
  >
    <Icon name={icons.undo_2}/>{oops.label}
  </FingerButton>
}

view Pad(ensemble: Ensemble, command: Command<Arrow>) {
  Arrow { voice, semitones } = command.id
  to = destination(ensemble, command.id)
  chevron = if semitones < 0 { "‹" } else { "›" }
  settles = to is some(note) and advice.ways_out(ensemble, voice).has(note)
  words = to.map(note => forecast.of(ensemble, session.wish, voice, note).words())
  toward =
    session.signs.filter(it => it.move.voice == voice and it.move.to == to).map(it => it.chord)

  // A screen reader can't see the suns and moons.
  directions = toward.map(chord => " · Toward {chord.words()}").join("")

  <FingerButton
    class="plain"
    class.settles={settles}
    aria-label={command.label}
    aria-description={words.map(said => said + directions)}
    is_on={to is not none}
    on.press={take_step(command.id)}
  >
    <span class="face">
      <b>{chevron.repeat(semitones.abs())}</b>
      <KeyCaps keys={command.keys}/>
      for chord in toward key chord.mood {
        <span class="toward is-{chord.mood.name}"><Emblem mood={chord.mood}/></span>
      }
    </span>
    if words is some(said) { <span class="arrow-forecast">{said}</span> }
  </FingerButton>
}

// A browser sends no click for a long tap, or for one while another finger is down. So this follows
// each finger itself, and takes clicks only from a mouse, a pen or the keyboard.
view FingerButton(is_on: Bool, on.press, children: view(), ...button) {
  var fingers = Set<Int>()

  // Not every browser marks a tap's click as a touch.
  var was_touched_last = false

  fn is_at(event: PointerEvent) -> Bool {
    is_on and 0.0 <= event.x <= event.width and 0.0 <= event.y <= event.height
  }

  fn land(event: PointerEvent) {
    @was_touched_last = event.touch
    if event.touch and is_at(event) { @fingers.add(event.id) }
  }

  fn lift(event: PointerEvent) {
    if @fingers.swap_remove(event.id) and is_at(event) { on.press() }
  }

  fn click(event: PointerEvent) {
    is_from_tap = event.touch or (@was_touched_last and event.click_count > 0)
    if not is_from_tap { on.press() }
  }

  <button
    ...
    disabled={not is_on}
    on.pointerdown={land(event)}
    on.pointerup={lift(event)}
    on.pointercancel={_ = @fingers.swap_remove(event.id)}
    on.click={click(event)}
    on.contextmenu={if @was_touched_last { event.prevent_default() }}
  >
    children()
  </button>
}
