// The first screen, which shows how to play and offers the pieces.
import icons { Icon }
import ./demo { Demo }
import ./frames
import ./last_duet
import ./piece { Piece }
import ./readouts { Stars }
import ./records
import ./session
import ./stage/game_stage { GameStage }
import ./stage/layout { Layout }

const lessons: List<(Text, Text)> = [
  ("A kitten crouches", "and shows which key it will land on."),
  ("Its note clashes", "with one of yours, and a timer starts."),
  ("Drag yours to a green spot", "before it sours. No training needed!"),
]

pub view Menu(layout: Layout) {
  var demo = Demo(3)

  task act_out {
    var ticker = await frames.start()
    loop {
      tick = await ticker.next()
      @demo.advance(tick)
    }
  }

  <ol class="lessons">
    for i, (lead, rest) in lessons key i {
      <li class.current={i == @demo.lesson()}><p><strong>{lead}</strong>" {rest}"</p></li>
    }
  </ol>
  <div class="demo">
    <GameStage layout={layout} game={@demo.game} grips={@demo.grips()}/>
    <p>"A silent rehearsal. Choose a piece below to take over."</p>
  </div>
  <div class="pieces">
    for piece in Piece.all { <PieceButton piece={piece}/> }
  </div>
  if last_duet.recording is some(recording) {
    <button class="last-duet" on.click={session.recall(recording)}>
      <Icon name={icons.music}/>"Hear your last duet"
    </button>
  }
}

view PieceButton(piece: Piece) {
  seconds = (piece.hops * piece.hop_time + piece.crouch_time) / 1000

  <button
    class="plain"
    class.first={piece == :lullaby}
    aria-label="Play {piece.title}"
    on.click={session.start(piece)}
  >
    <Icon name={icons.play}/>
    <span class="about"><strong>{piece.title}</strong><span>{piece.blurb}</span></span>
    <span class="record">
      if records.best_at(piece) is some(best) {
        <Stars count={best.stars}/>
        <span>"Best: {best.purrs.with_commas()}"</span>
      } else {
        <span>"{piece.hops} steps"</span>
        <span>"{seconds} seconds"</span>
      }
    </span>
  </button>
}
