// The screen on which a piece is played.
import widgets/dialog
import ./arrow { Arrow }
import ./arrow_forecast { ArrowForecast }
import ./coach
import ./dragging { PlayableStage }
import ./pads { Pads }
import ./readouts
import ./session
import ./stage/layout { Layout }

pub view Playing(layout: Layout) {
  var last_focused: Arrow? = none
  live ensemble = session.game.ensemble
  live sounding = @ensemble.sounding()

  <div class="above-stage">
    <readouts.Trail score={session.game.score} hops={session.game.piece.hops}/>
    <readouts.ChordName sounding={@sounding}/>
    <readouts.Purrs score={session.game.score}/>
  </div>
  <PlayableStage layout={layout}>
    if @last_focused is some(arrow) {
      <ArrowForecast arrow={arrow} ensemble={@ensemble} wish={session.wish}/>
    }
  </PlayableStage>
  <p class="coach" role="status">{coach.says(session.game)}</p>
  <Pads ensemble={@ensemble} on.reach={@last_focused = value}/>
}

// The Escape that brought this up may still be held down, and mustn't close it again.
pub view Paused() {
  <dialog.AlertDialog
    aria-label="Paused"
    on.close={session.resume()}
    on.keydown.escape={if event.repeat { event.prevent_default() }}
  >
    <h2>"Paused"</h2>
    <p>"The kittens will wait, for once."</p>
    <footer class="row">
      <button class="primary" autofocus on.click={session.resume()}>"Carry on"</button>
      <button on.click={session.leave()}>"Leave this piece"</button>
    </footer>
  </dialog.AlertDialog>
}
