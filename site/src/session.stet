// Which screen is showing, and the performance that's under way.
import ./frames
import ./game { Game }
import ./piece { Piece }
import ./pitch { Note }
import ./players { Sounding, Voice }
import ./sound/speaker

pub type Phase = choosing | playing | paused | finished

pub var phase = Phase.choosing
pub var game = Game(:lullaby, 0)

pub fn start(piece: Piece) {
  speaker.wake()
  @game = Game(piece, Random.below(1_000_000_000))
  @phase = :playing
}

pub fn move(voice: Voice, to: Note) {
  if @phase == :playing { @game.move(voice, to) }
}

pub fn pause() {
  if @phase == :playing { @phase = :paused }
}

pub fn resume() {
  speaker.wake()
  if @phase == :paused { @phase = :playing }
}

pub fn leave() { @phase = :choosing }

task keep_time {
  run while @phase == :playing

  var ticker = await frames.start()
  while not @game.is_over() {
    tick = await ticker.next()
    @game.advance(tick)
  }

  @phase = :finished
}

// The speaker plays the very notes that the rules judge.
live heard = if @phase == :playing { @game.ensemble.sounding() } else { Sounding {} }
live beat = @game.beat()

task play_notes {
  restart on @heard, speaker.is_muted

  speaker.play(@heard)
}

task mark_beats {
  restart on @beat

  speaker.mark_beat(@beat)
}

task pause_when_away {
  loop {
    await Window.wait_for(["blur", "visibilitychange"])
    pause()
  }
}
