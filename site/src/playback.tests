fn chord(horn: Note?, miso: Note?) -> Entry {
  Entry { sounding: players.Sounding { voices: [76, horn, 60], paws: [miso, none] } }
}

// Miso lands on a clash, which is settled, and then on another, which sours.
fn sample() -> Playback {
  of([chord(67, none), chord(67, 56), chord(68, 56), chord(68, 69), chord(none, 69)])
    else panic("it has entries")
}

test "clashes pass quickly, and kittens land on strong beats" {
  expect [0, 1, 2, 3, 4].map(i => sample().start_of(i) / beat_time) == [0, 2, 3, 6, 7]
  expect [0, 899, 900, 1350, 99999].map(time => sample().index_at(time)) == [0, 0, 1, 2, 4]
}

test "a kitten hops just before the chord that it lands in" {
  expect sample().hop_after(2) == Hop { kitten: :miso, key: 69, lands_at: 2700 }
  expect sample().hop_after(1) is none and sample().hop_after(4) is none
}

test "a soured voice stays where it was" { expect sample().pin(4, :horn) == 68 }

test "every chord of any recording gets at least a beat, in order" (recording: List<Entry>) {
  playback = of(recording) else return
  for i in 0..recording.size {
    start = playback.start_of(i)
    expect playback.index_at(start) == i and playback.index_at(start + beat_time - 1) == i
    expect start + beat_time <= playback.length
  }
}
