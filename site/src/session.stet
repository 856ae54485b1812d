// Which screen is showing, and the performance that's under way.
import ./frames
import ./game { Game }
import ./piece { Piece }
import ./pitch { Note }
import ./players { Voice }

pub type Phase = choosing | playing | paused | finished

pub var phase = Phase.choosing
pub var game = Game(:lullaby, 0)

pub fn start(piece: Piece) {
  @game = Game(piece, Random.below(1_000_000_000))
  @phase = :playing
}

pub fn move(voice: Voice, to: Note) {
  if @phase == :playing { @game.move(voice, to) }
}

pub fn pause() {
  if @phase == :playing { @phase = :paused }
}

pub fn resume() {
  if @phase == :paused { @phase = :playing }
}

pub fn leave() { @phase = :choosing }

task keep_time {
  run while @phase == :playing

  var ticker = await frames.start()
  while not @game.is_over() {
    tick = await ticker.next()
    @game.advance(tick)
  }

  @phase = :finished
}

task pause_when_away {
  loop {
    await Window.wait_for(["blur", "visibilitychange"])
    pause()
  }
}
