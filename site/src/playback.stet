// A recording, set to a steady beat. Times are in milliseconds.
import ./game { Hop }
import ./pitch { Note }
import ./players { Kitten, Voice }
import ./recording { Entry }

pub const beat_time = 450

const final_beats = 6

pub type Playback { pub readonly entries: List<Entry>, starts: List<Int>, pub readonly length: Int }
  claim @entries.size > 0 and @starts.size == @entries.size
  // The chords come in order, on the beat, and each lasts for at least one.
  claim @starts[0] == 0 and every i, start in @starts {
    start % beat_time == 0
      and start + beat_time <= @length
      and every later in i + 1..@starts.size { start + beat_time <= @starts[later] }
  }

// A clash is a passing note of one beat, and a sweet chord is held for two. A chord is held for one
// more where that lets a kitten land on a strong beat.
pub fn of(recording: [Entry]) -> Playback? {
  claim (result is none) == recording.is_empty()
  claim if result is some(playback) { playback.entries == recording }

  if recording.is_empty() { return none }
  var starts: List<Int> = [0], beats = 0
  for i in 1..recording.size {
    before = recording[i - 1].sounding
    beats += if before.clashes().is_empty() { 2 } else { 1 }
    if recording[i].sounding.paws != before.paws { beats += beats % 2 }
    starts.push(beats * beat_time)
  }

  Playback { entries: recording, starts, length: (beats + final_beats) * beat_time }
}

pub fn Playback.start_of(self, index: Size) -> Int { @starts[index] }

// Which chord is sounding at `time`.
pub fn Playback.index_at(self, time: Int) -> Size {
  @starts.find_last_where(start => start <= time) else 0
}

// No chord is skipped, even on a page that's stalling: each is the one that's played for a whole
// beat, which is longer than any tick.
pub proof fn every_chord_is_played(playback: Playback, index: Size, time: Int) {
  require index < playback.entries.size
  require playback.start_of(index) <= time < playback.start_of(index) + beat_time
  claim playback.index_at(time) == index and time < playback.length
  claim game.longest_tick < beat_time
}

// The hop that leads from this chord to the next, if one does.
pub fn Playback.hop_after(self, index: Size) -> Hop? {
  next = try @entries.get(index + 1)?.sounding
  kitten = try Kitten.all.first_where(it => next.paw(it) != @entries[index].sounding.paw(it))
  Hop { kitten, key: try next.paw(kitten), lands_at: @starts[index + 1] }
}

// A voice that's silent stands where it was last heard.
pub fn Playback.pin(self, index: Size, voice: Voice) -> Note {
  heard = @entries[..index + 1].last_where(entry => entry.sounding.voice(voice) is not none)
  heard?.sounding.voice(voice) else voice.lowest
}
