// Which screen is showing, and the performance that's under way.
import ./encore
import ./frames
import ./game { Game }
import ./piece { Piece }
import ./pitch { Note }
import ./players { Sounding, Voice }
import ./records
import ./sound/speaker

// `encore` plays back the game that has just ended, and `visiting` a duet from a link.
pub type Phase = choosing | playing | paused | encore | visiting

pub var phase = Phase.choosing
pub var game = Game(:lullaby, 0)

pub fn start(piece: Piece) {
  speaker.wake()
  encore.close()
  @game = Game(piece, Random.below(1_000_000_000))
  @phase = :playing
}

pub fn move(voice: Voice, to: Note) {
  if @phase == :playing { @game.move(voice, to) }
}

pub fn pause() {
  if @phase == :playing { @phase = :paused }
}

pub fn resume() {
  speaker.wake()
  if @phase == :paused { @phase = :playing }
}

pub fn leave() {
  encore.close()
  @phase = :choosing
}

pub fn visit(recording: [Sounding]) {
  encore.open(recording)
  @phase = :visiting
}

task keep_time {
  run while @phase == :playing

  var ticker = await frames.start()
  while not @game.is_over() {
    tick = await ticker.next()
    @game.advance(tick)
  }

  records.enter(@game.piece, @game.score)
  encore.open(@game.recording)
  encore.play()
  @phase = :encore
}

// The speaker plays the very notes that the rules judge.
live heard = if @phase == :playing { @game.ensemble.sounding() } else { encore.heard }
live beat = if @phase == :playing { @game.beat() } else { encore.beat }

task play_notes {
  restart on @heard, speaker.is_muted

  speaker.play(@heard)
}

task mark_beats {
  restart on @beat

  speaker.mark_beat(@beat)
}

task pause_when_away {
  loop {
    await Window.wait_for(["blur", "visibilitychange"])
    pause()
    encore.stop()
  }
}
