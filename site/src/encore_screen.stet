// The screen on which a duet plays back, with its chords named.
import icons { Icon }
import ./chord
import ./encore
import ./game { Game }
import ./piece { Piece }
import ./pitch
import ./playback { Playback }
import ./players
import ./readouts
import ./recording { Entry }
import ./session
import ./sharing
import ./stage/emblems { Emblem }
import ./stage/layout { Layout }
import ./stage/scene
import ./stage/stage { Stage }

// In pixels, with the gap after it.
const card_width = 128

// `game` is none for a duet that was kept, or that came in a link.
pub view Encore(layout: Layout, duet: Playback, game: Game?) {
  live sounding = duet.entries[encore.index].sounding
  live is_a_friends = session.phase == :visiting

  <div class="above-stage">
    if game is some(played) {
      <readouts.Review score={played.score}/>
    } else {
      <readouts.Greeting title={if @is_a_friends { "A duet for you" } else { "Your last duet" }}/>
    }
    <readouts.ChordName sounding={@sounding}/>
    if game is some(played) { <readouts.Total game={played}/> }
  </div>
  <Stage layout={layout} scene={scene.of_playback(duet, encore.time)}>
    view badge(_) {}
  </Stage>
  <Chords entries={duet.entries}/>
  <div class="controls">
    <button
      class="transport"
      autofocus
      on.click={if encore.is_running { encore.stop() } else { encore.play() }}
    >
      if encore.is_running {
        <Icon name={icons.pause}/> "Pause"
      } else {
        <Icon name={icons.play}/> "Listen"
      }
    </button>
    <p>"Every chord that was played, set to a steady beat."</p>
    if @is_a_friends {
      <button class="primary" on.click={sharing.end_visit()}>"Accompany a kitten yourself"</button>
    } else {
      <button on.click={sharing.copy_link(duet.entries)}>
        <Icon name={icons.link}/>"Copy link"
      </button>
      if game is some(played) {
        <Exits piece={played.piece}/>
      } else {
        <button class="primary" on.click={session.leave()}>"Choose a piece"</button>
      }
    }
  </div>
}

// These end the review for good, and can appear under a finger that was going for an arrow button.
view Exits(piece: Piece) {
  var has_just_ended = true

  task let_hands_stop {
    await sleep(1s)
    @has_just_ended = false
  }

  <button disabled={@has_just_ended} on.click={session.leave()}>"Choose a piece"</button>
  <button class="primary" disabled={@has_just_ended} on.click={session.start(piece)}>
    "Play {piece.title} again"
  </button>
}

view Chords(entries: [Entry]) {
  task follow {
    restart on encore.index

    Window.scroll("chords", max(0, encore.index - 1) * card_width, 0)
  }

  <ol id="chords" aria-label="Chords">
    for i, entry in entries key i {
      <li style.width="{card_width}px">
        <Card entry={entry} is_current={i == encore.index} on.choose={encore.play_from(i)}/>
      </li>
    }
  </ol>
}

// A chord's name, over its notes from the lowest up.
view Card(entry: Entry, is_current: Bool, on.choose) {
  live symbol = chord.of(entry.sounding.notes())?.symbol() else "Silence"

  sounding = entry.sounding

  <button
    class="plain"
    class.clashing={not sounding.clashes().is_empty()}
    aria-current={is_current}
    on.click={on.choose()}
  >
    if entry.mark is some(mood) {
      <span class="mark" role="img" aria-label="Granted a {mood.name} wish">
        <Emblem mood={mood}/>
      </span>
    }
    <strong>{@symbol}</strong>
    <span class="notes">
      for player in players.everyone.sorted_by(it => sounding.of(it) else pitch.lowest) key player {
        note = sounding.of(player) else continue
        <span class="by-{player.name()}">"{pitch.name(note)} "</span>
      }
    </span>
  </button>
}
