// Keeps one note going for each player who is sounding, in a small room.
import browser
import random
import ../plain_chord { PlainChord }
import ../players { Player, Sounding }
import ./chime { Chime }
import ./held_note { HeldNote }
import ./timbre

const echo_seconds = 1.6

pub type Band { room: GainNode, held: Map<Player, HeldNote> = Map(), chime: Chime? = none }

pub fn Band.new(context: AudioContext) -> Band {
  room = GainNode(context)
  limiter = DynamicsCompressorNode(context, threshold: -9, ratio: 12)
  limiter.connect(context.destination)
  room.connect(limiter)
  room
    .connect(ConvolverNode(context, buffer: echo(context)))
    .connect(GainNode(context, gain: 0.4))
    .connect(limiter)
  Band { room }
}

// The room's answer to a clap, which is a burst of muffled noise that dies away.
fn echo(context: AudioContext) -> AudioBuffer {
  size = (context.sample_rate * echo_seconds).to_int_clamped(1, 1_000_000)
  buffer = AudioBuffer(length: size, number_of_channels: 2, sample_rate: context.sample_rate)
  for channel in 0..2 {
    var rng = random.new(channel), level = 0.0, samples = List<F32>()
    for i in 0..size {
      level += (rng.float() * 2.0 - 1.0 - level) * 0.3
      samples.push(F32(level * (-7.0 * F64(i) / F64(size)).exp()))
    }

    buffer.copy_to_channel(Float32Array(samples), channel)
  }

  buffer
}

// Changes just the notes that differ. One that stops while others play on has gone sour.
pub fn Band.play(edit self, sounding: Sounding) {
  if sounding.notes().is_empty() and @chime.take() is some(ringing) { ringing.damp() }
  for player in players.everyone {
    note = sounding.of(player)
    if @held.get(player)?.note == note { continue }
    if @held.swap_remove(player) is some(before) {
      if note is none and player is :voice(_) and not sounding.notes().is_empty() {
        before.wilt()
      } else {
        before.release()
      }
    }

    if note is some(next) {
      @held[player] = HeldNote.start(@room, timbre.of(player), next)
    }
  }
}

pub fn Band.ring(edit self, chord: PlainChord) { @chime = Chime.ring(@room, chord) }

// The players take turns to lean on their notes, which gives the music a pulse without adding any.
const turns: List<Player> = [
  :voice(:cello), :voice(:horn), :voice(:clarinet), :kitten(:miso),
  :voice(:cello), :voice(:horn), :kitten(:pepper), :voice(:clarinet),
]

pub fn Band.mark_beat(self, beat: Int) {
  if @held.get(turns[beat.floor_mod(turns.size)]) is some(held) { held.repeat() }
}
