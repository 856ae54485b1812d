// The screen on which a duet plays back, with its chords named.
import icons { Icon }
import ./chord
import ./encore
import ./pitch
import ./playback { Playback }
import ./players { Sounding }
import ./readouts
import ./session
import ./stage/layout { Layout }
import ./stage/scene
import ./stage/stage { Stage }

// In pixels, with the gap after it.
const card_width = 128

pub view Encore(layout: Layout, duet: Playback) {
  live sounding = duet.chords[encore.index]

  <div class="above-stage">
    <readouts.Review score={session.game.score}/>
    <readouts.ChordName sounding={@sounding}/>
    <readouts.Total score={session.game.score}/>
  </div>
  <Stage layout={layout} scene={scene.of_playback(duet, encore.time)}>
    view badge(_) {}
  </Stage>
  <Chords chords={duet.chords}/>
  <div class="controls">
    <button
      class="transport"
      autofocus
      on.click={if encore.is_running { encore.stop() } else { encore.play() }}
    >
      if encore.is_running {
        <Icon name={icons.pause}/> "Pause"
      } else {
        <Icon name={icons.play}/> "Listen"
      }
    </button>
    <p>"Every chord that was played, set to a steady beat."</p>
    <button on.click={session.leave()}>"Choose a piece"</button>
    <button class="primary" on.click={session.start(session.game.piece)}>
      "Play {session.game.piece.title} again"
    </button>
  </div>
}

view Chords(chords: [Sounding]) {
  task follow {
    restart on encore.index

    Window.scroll("chords", max(0, encore.index - 1) * card_width, 0)
  }

  <ol id="chords" aria-label="Chords">
    for i, sounding in chords key i {
      <li style.width="{card_width}px">
        <Card sounding={sounding} is_current={i == encore.index} on.choose={encore.play_from(i)}/>
      </li>
    }
  </ol>
}

// A chord's name, over its notes from the lowest up.
view Card(sounding: Sounding, is_current: Bool, on.choose) {
  live symbol = chord.of(sounding.notes())?.symbol() else "Silence"

  <button
    class="plain"
    class.clashing={not sounding.clashes().is_empty()}
    aria-current={is_current}
    on.click={on.choose()}
  >
    <strong>{@symbol}</strong>
    <span class="notes">
      for player in players.everyone.sorted_by(it => sounding.of(it) else pitch.lowest) key player {
        note = sounding.of(player) else continue
        <span class="by-{player.name()}">"{pitch.name(note)} "</span>
      }
    </span>
  </button>
}
