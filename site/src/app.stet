import icons { Icon }
import ./piece { Piece }
import ./playing { Playing }
import ./session

view Page() {
  <main class="dark">
    <header class="masthead">
      <h1>"Accompanist to a Kitten"</h1>
      if session.phase == :playing {
        <button class="ghost" on.click={session.pause()}><Icon name={icons.pause}/>"Pause"</button>
      }
    </header>
    match session.phase {
      :choosing | :finished => for piece in Piece.all {
        <button on.click={session.start(piece)}>"Play {piece.title}"</button>
      }
      :playing | :paused => <Playing layout={:wide}/>
    }
  </main>
}
