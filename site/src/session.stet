// Which screen is showing, and the performance that's under way.
import ./concert { Concert }
import ./encore
import ./frames
import ./last_duet
import ./luck { Luck }
import ./piece { Piece }
import ./pitch { Note }
import ./players { Sounding, Voice }
import ./recording { Entry }
import ./records
import ./sound/speaker

var concert = Concert()

pub live phase = @concert.phase
pub live game = @concert.game

// These change far less often than the game does, which is at every frame.
live ensemble = @game.ensemble
pub live wish = @game.wish
pub live signs = @wish?.signs(@ensemble) else []

tested claim if @phase == :encore { encore.duet?.entries == @game.recording }

pub fn start(piece: Piece) {
  speaker.wake()
  encore.close()
  @concert.start(piece, Luck.seed())
}

pub fn move(voice: Voice, to: Note) {
  granted = @game.grants.size
  @concert.move(voice, to)
  ring_for_new_grant(granted)
}

pub fn take_back() {
  granted = @game.grants.size
  @concert.take_back()
  ring_for_new_grant(granted)
}

fn ring_for_new_grant(granted_before: Size) {
  if @game.grants.get(granted_before) is some(grant) { speaker.ring(grant.chord) }
}

pub fn pause() { @concert.pause() }

pub fn resume() {
  speaker.wake()
  @concert.resume()
}

pub fn leave() {
  encore.close()
  @concert.leave()
}

pub fn recall(recording: [Entry]) {
  encore.open(recording)
  @concert.recall()
}

pub fn visit(recording: [Entry]) {
  encore.open(recording)
  @concert.visit()
}

task keep_time {
  run while @phase == :playing

  var ticker = await frames.start()
  while not @game.is_over() {
    tick = await ticker.next()
    @concert.advance(tick)
  }

  records.enter(@game.piece, @game.score)
  last_duet.keep(@game)
  encore.open(@game.recording)
  encore.play()
  @concert.finish()
}

// The speaker plays the very notes that the rules judge.
live heard = if @phase == :playing { @game.ensemble.sounding() } else { encore.heard }
live beat = if @phase == :playing { @game.beat() } else { encore.beat }

tested claim if @phase is :paused | :choosing { @heard == Sounding {} }

task play_notes {
  restart on @heard, speaker.is_muted

  speaker.play(@heard)
}

task mark_beats {
  restart on @beat

  speaker.mark_beat(@beat)
}

task pause_when_away {
  loop {
    await Window.wait_for(["blur", "visibilitychange"])
    pause()
    encore.stop()
  }
}
