// The crane's voice, and the small noises of moving in. All of it is synthesized.
import browser
import random
import ./rules/game { Game }
import ./rules/play { Happening }

// Each window rings the next note of this scale, in hertz.
const chimes = [392.0, 440.0, 523.25, 587.33, 659.25, 783.99, 880.0, 1046.5]

// A browser allows sound only after a click or a key press, so this is made for the first noise.
var audio: AudioContext? = none

pub fn announce(happening: Happening, game: Game) {
  if @audio is none and window.supports("AudioContext") { @audio = AudioContext() }
  context = @audio else return
  match happening {
    :slid => tone(context, 500.0 + 30.0 * F64(game.stance.notch), 0.04, 0.03)
    :stepped => tone(context, if game.stance.pace % 2 == 0 { 150.0 } else { 175.0 }, 0.07, 0.05)
    :snagged => tone(context, 130, 0.5, 0.14, bend: 0.7)
    :sighed => sigh(context)
    :rose => tone(context, 196, 1.2, 0.1, bend: 2)
    :teetered => tone(context, 880, 0.16, 0.06, bend: 1.4)
    :slipped(_) => tone(context, 523, 1.5, 0.07, bend: 0.5)
    :caught(:delivered(_)) => chime(context, game.home_count())
    :caught(:lifted(_) | :favor(_)) => tone(context, 330, 0.25, 0.1, bend: 1.33)
    :caught(:nothing) => tone(context, 220, 0.12, 0.06)
  }
}

fn chime(context: AudioContext, home_count: Int) {
  for i, pitch in chimes[..min(home_count + 2, chimes.size)] {
    tone(context, pitch, 1.6, 0.08, delay: 0.13 * F64(i))
  }
}

// By its end, the pitch has been multiplied by `bend`.
fn tone(
  context: AudioContext,
  pitch: F64,
  seconds: F64,
  loudness: F64,
  bend: F64 = 1.0,
  delay: F64 = 0.0,
) {
  start = context.current_time + delay
  source = OscillatorNode(context, frequency: pitch, type: :triangle)
  source.frequency.set_value_at_time(pitch, start)
  source.frequency.exponential_ramp_to_value_at_time(pitch * bend, start + seconds)
  source.connect(envelope(context, start, 0.008, seconds, loudness))
  source.start(start)
  source.stop(start + seconds)
}

// A sigh is a hiss whose pitch falls.
fn sigh(context: AudioContext) {
  start = context.current_time
  source = AudioBufferSourceNode(context, buffer: second_of_hiss(context))
  throat = BiquadFilterNode(context, type: :bandpass, q: 2.5)
  throat.frequency.set_value_at_time(1200, start)
  throat.frequency.exponential_ramp_to_value_at_time(420, start + 1.0)
  source.connect(throat)
  throat.connect(envelope(context, start, 0.4, 1, 0.25))
  source.start(start)
}

fn second_of_hiss(context: AudioContext) -> AudioBuffer {
  length = context.sample_rate.to_int_clamped(1, 400_000)
  var rng = random.new(1)
  samples = List.filled_by(length, _ => F32(2.0 * rng.float() - 1.0))
  buffer = AudioBuffer(length: length, sample_rate: context.sample_rate)
  buffer.copy_to_channel(Float32Array(samples), 0)
  buffer
}

fn envelope(
  context: AudioContext,
  start: F64,
  attack: F64,
  seconds: F64,
  loudness: F64,
) -> GainNode {
  volume = GainNode(context, gain: 0)
  volume.gain.set_value_at_time(0, start)
  volume.gain.linear_ramp_to_value_at_time(loudness, start + attack)
  volume.gain.exponential_ramp_to_value_at_time(0.001, start + seconds)
  volume.connect(context.destination)
  volume
}
