// The stage during a game, with its debts and hints.
import ../advice
import ../ensemble { Ensemble }
import ../forecast
import ../game { Game }
import ../players { Voice }
import ../wish { Sign }
import ./grip { Grip }
import ./layout { Layout }
import ./marks
import ./scene
import ./stage { Stage }

pub view GameStage(layout: Layout, game: Game, grips: [Grip], signs: [Sign] = []) {
  // These change far less often than the game does, which is at every frame.
  live ensemble = game.ensemble
  live detour = advice.detour(@ensemble)

  shown = scene.of_game(game, grips)

  <Stage layout={layout} scene={shown}>
    for i, sign in signs key i {
      <marks.Signpost layout={layout} sign={sign} signs={signs}/>
    }
    for voice in Voice.all {
      for note in advice.ways_out(@ensemble, voice) {
        <marks.WayOut layout={layout} voice={voice} note={note}/>
      }
    }
    if @detour is some(move) {
      <marks.Detour layout={layout} voice={move.voice} note={move.to}/>
    }
    for grip in grips key grip.pointer {
      row = row_for_forecast(@ensemble, grip.voice)
      above = grips.filter(other => Int(other.voice) < Int(grip.voice))
      <marks.ForecastTag
        layout={layout}
        under={row}
        others={above.count(other => row_for_forecast(@ensemble, other.voice) == row)}
        forecast={forecast.of(@ensemble, game.wish, grip.voice, grip.aim)}
      />
    }
    view badge(voice) {
      part = @ensemble.part(voice)
      side = marks.label_side(layout, shown.pin(voice))
      if part.next_deadline() is some(due_at) {
        <marks.Timer time_left={due_at - game.now} whole_time={game.piece.debt_time} side={side}/>
      } else if part.standing == :silent {
        <marks.Soured side={side}/>
      }
      if part.standing != :silent and game.is_threatened(voice) { <marks.Warning/> }
    }
  </Stage>
}

// A forecast lies across the next rail's pin. If that has a timer or is sour, it goes further down.
fn row_for_forecast(ensemble: Ensemble, voice: Voice) -> Voice {
  below = Voice.all.get(Int(voice) + 1) else return voice
  if ensemble.part(below).standing == :clear { voice } else { row_for_forecast(ensemble, below) }
}
