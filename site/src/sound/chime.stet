// A kitten's delight, as little bells that run up a chord. They're above the piano's keys, and have
// only the chord's own notes, so they add no clash to it.
import browser
import ../pitch
import ../plain_chord { PlainChord }

// The lowest bell is this note or one of the eleven above it.
const lowest_bell = 88

// These are in seconds.
const gap = 0.07
const decay = 0.11

pub type Chime { volume: GainNode }

pub fn Chime.ring(output: GainNode, chord: PlainChord) -> Chime {
  context = output.context
  volume = GainNode(context, gain: 0.16)
  volume.connect(output)
  bells = chord.tones().map(tone => lowest_bell + (tone - lowest_bell).floor_mod(12)).sorted()
  for i, bell in bells + [bells[0] + 12] {
    at = context.current_time + gap * F64(i)
    tone = OscillatorNode(context, frequency: pitch.frequency(bell))
    strike = GainNode(context, gain: 0)
    strike.gain.set_target_at_time(1, at, 0.003)
    strike.gain.set_target_at_time(0, at + 0.02, decay)
    tone.connect(strike).connect(volume)
    tone.start(at)
    tone.stop(at + 8.0 * decay)
  }

  Chime { volume }
}

pub fn Chime.damp(self) {
  @volume.gain.set_target_at_time(0, @volume.context.current_time, 0.02)
}
