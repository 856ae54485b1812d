// The duet that's being played back, and how far it has got.
import ./frames
import ./playback { Playback, beat_time }
import ./players { Sounding }
import ./recording { Entry }
import ./sound/speaker

pub var duet: Playback? = none
pub var time = 0
pub var is_running = false

pub live index = @duet?.index_at(@time) else 0
pub live beat = @time / beat_time

pub live heard = if @is_running and @duet is some(duet) {
  duet.entries[@index].sounding
} else {
  Sounding {}
}

pub fn open(recording: [Entry]) {
  @duet = playback.of(recording)
  @time = 0
  @is_running = false
}

pub fn close() { open([]) }

// From the end, it starts again.
pub fn play() {
  length = @duet?.length else return
  speaker.wake()
  if @time >= length { @time = 0 }
  @is_running = true
}

pub fn stop() { @is_running = false }

pub fn play_from(chord: Size) {
  @time = @duet?.start_of(chord) else return
  play()
}

task keep_time {
  run while @is_running

  var ticker = await frames.start()
  while @time < (@duet?.length else 0) {
    tick = await ticker.next()
    @time += tick
  }

  @is_running = false
}
