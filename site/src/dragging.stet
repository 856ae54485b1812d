// Moves the voices with a mouse, or with a finger on each.
import ./players { Voice }
import ./session
import ./stage/game_stage { GameStage }
import ./stage/grip { Grip }
import ./stage/layout { Layout }
import ./wish_card { WishCard }

var grips: List<Grip> = []

tested claim if session.phase != :playing { @grips.is_empty() }

// A pause drops whatever is held, and leaves its voice where it was.
task drop_on_pause {
  restart on session.phase

  @grips = []
}

fn press(layout: Layout, event: PointerEvent) {
  if event.button != 0 or session.phase != :playing { return }
  pixel = layout.width() / event.width
  at = grip.Press { pointer: event.id, x: event.x * pixel, y: event.y * pixel, pixel }
  pins = grip.pins_of(session.game.ensemble, @grips)
  caught = grip.of(at, layout, pins, session.signs) else return
  if @grips.any(held => held.voice == caught.voice or held.pointer == event.id) { return }
  @grips.push(caught)
}

fn slide(layout: Layout, event: PointerEvent) {
  for edit held in @grips {
    if held.pointer == event.id { held.slide(layout, event.x * layout.width() / event.width) }
  }
}

fn release(pointer: Int) {
  held = copy @grips.first_where(it => it.pointer == pointer) else return
  drop(pointer)
  session.move(held.voice, held.aim)
}

fn drop(pointer: Int) { @grips.retain(held => held.pointer != pointer) }

// A voice that's moved some other way leaves the hand, which would otherwise drag it back.
pub fn let_go_of(voice: Voice) { @grips.retain(held => held.voice != voice) }

// `children` lie over the stage. They give way to a held pin, whose forecast can come to any place.
pub view PlayableStage(layout: Layout, children: view()) {
  <div
    class="playable"
    on.pointerdown={press(layout, event)}
    on.pointermove={slide(layout, event)}
    on.pointerup={release(event.id)}
    on.pointercancel={drop(event.id)}
    on.lostpointercapture={drop(event.id)}
  >
    <GameStage layout={layout} game={session.game} grips={@grips} signs={session.signs}/>
    if session.wish is some(wish) { <WishCard wish={wish}/> }
    if @grips.is_empty() { children() }
  </div>
}
