// One note, from when it's struck until it has died away.
import browser
import ../pitch { Note }
import ./timbre { Timbre }

pub type HeldNote {
  pub readonly note: Note,
  timbre: Timbre,
  began_at: F64,
  tone: OscillatorNode,
  wobble: OscillatorNode,
  mute: BiquadFilterNode,
  volume: GainNode,
}

pub fn HeldNote.start(output: GainNode, timbre: Timbre, note: Note) -> HeldNote {
  context = output.context
  (now, frequency) = (context.current_time, pitch.frequency(note))
  wave = PeriodicWave(context, imag: [0.0] + timbre.harmonics)
  tone = OscillatorNode(context, frequency: frequency, periodic_wave: wave)
  mute = BiquadFilterNode(context, frequency: frequency * 3.0, q: 0)
  volume = GainNode(context, gain: 0)
  tone
    .connect(mute)
    .connect(volume)
    .connect(StereoPannerNode(context, pan: timbre.pan))
    .connect(output)

  // A player eases into vibrato.
  wobble = OscillatorNode(context, frequency: 5.2)
  depth = GainNode(context, gain: 0)
  depth.gain.set_target_at_time(timbre.vibrato, now + 0.2, 0.3)
  wobble.connect(depth).connect(tone.detune)

  // Starting on a whole cycle keeps two players on one note in phase, so they can't cancel out.
  tone.start(((now + 0.005) * frequency).ceil() / frequency)
  wobble.start(now)
  held = HeldNote { note, timbre, began_at: now, tone, wobble, mute, volume }
  held.swell(1.0)
  held
}

// Plays the same note again, more softly, unless it has only just begun.
pub fn HeldNote.repeat(self) {
  if @now() - @began_at > 0.25 { @swell(0.7) }
}

// A note grows brighter as it grows louder, as a real one does.
fn HeldNote.swell(self, strength: F64) {
  (now, frequency) = (@now(), pitch.frequency(@note))
  crest = now + 3.0 * @timbre.attack
  loudness = @timbre.sustain + (@timbre.peak - @timbre.sustain) * strength
  @volume.gain.cancel_scheduled_values(now)
  @volume.gain.set_target_at_time(loudness, now, @timbre.attack)
  @volume.gain.set_target_at_time(@timbre.sustain, crest, @timbre.decay)
  @mute.frequency.cancel_scheduled_values(now)
  @mute.frequency.set_target_at_time(frequency * 9.0 * strength, now, @timbre.attack)
  @mute.frequency.set_target_at_time(frequency * 3.5, crest, @timbre.decay)
}

pub fn HeldNote.release(self) { @fade(0.045) }

// A sour note sags as it goes.
pub fn HeldNote.wilt(self) {
  @tone.detune.set_target_at_time(-350, @now(), 0.18)
  @fade(0.13)
}

fn HeldNote.fade(self, time_constant: F64) {
  now = @now()
  @volume.gain.cancel_scheduled_values(now)
  @volume.gain.set_target_at_time(0, now, time_constant)
  @tone.stop(now + 8.0 * time_constant)
  @wobble.stop(now + 8.0 * time_constant)
}

fn HeldNote.now(self) -> F64 { @volume.context.current_time }
