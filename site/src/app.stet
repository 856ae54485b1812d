import icons { Icon }
import widgets/dialog
import ./dragging
import ./piece { Piece }
import ./session

view Page() {
  <main class="dark">
    <header class="masthead">
      <h1>"Accompanist to a Kitten"</h1>
      if session.phase == :playing {
        <button class="ghost" on.click={session.pause()}><Icon name={icons.pause}/>"Pause"</button>
      }
    </header>
    <dragging.PlayableStage layout={:wide}/>
    match session.phase {
      :choosing | :finished => for piece in Piece.all {
        <button on.click={session.start(piece)}>"Play {piece.title}"</button>
      }
      :paused => <Paused/>
      :playing => {}
    }
  </main>
}

view Paused() {
  <dialog.AlertDialog aria-label="Paused" on.close={session.resume()}>
    <h2>"Paused"</h2>
    <p>"The kittens will wait, for once."</p>
    <footer class="row">
      <button class="primary" autofocus on.click={session.resume()}>"Carry on"</button>
      <button on.click={session.leave()}>"Leave this piece"</button>
    </footer>
  </dialog.AlertDialog>
}
