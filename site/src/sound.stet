// The sounds, which are all made on the spot.
import browser
import ./saving

// A browser allows sound only after a click or a key press, so this is made for the first one.
var audio: AudioContext? = none

pub fn grind() {
  context = speaker() else return
  source = AudioBufferSourceNode(context, buffer: noise(context, 0.3))
  muffle = BiquadFilterNode(context, type: :lowpass, frequency: 320)
  source.connect(muffle)
  muffle.connect(fading(context, 0.7, context.current_time, 0.45))
  source.start()
  ring(70.0, loudness: 0.3, delay: 0.17, seconds: 0.2)
}

pub fn knock() {
  ring(150.0, loudness: 0.3, delay: 0.0, seconds: 0.09)
  ring(115.0, loudness: 0.25, delay: 0.08, seconds: 0.12)
}

// A note for each pair of rooms, in time with their lamps.
pub fn chime() {
  for i, pitch in [293.66, 369.99, 440.0, 587.33] {
    ring(pitch, loudness: 0.14, delay: 0.3 + F64(i) * 0.26, seconds: 2.2)
  }
}

fn speaker() -> AudioContext? {
  if not saving.is_sound_on { return none }
  if @audio is none and window.supports("AudioContext") { @audio = AudioContext() }
  @audio
}

fn ring(pitch: F64, loudness: F64 = 0.2, delay: F64 = 0.0, seconds: F64 = 1.0) {
  context = speaker() else return
  start = context.current_time + delay
  tone = OscillatorNode(context, frequency: pitch, type: :triangle)
  tone.connect(fading(context, loudness, start, seconds))
  tone.start(start)
  tone.stop(start + seconds)
}

fn fading(context: AudioContext, loudness: F64, start: F64, seconds: F64) -> GainNode {
  volume = GainNode(context)
  volume.gain.set_value_at_time(loudness, start)
  volume.gain.exponential_ramp_to_value_at_time(0.001, start + seconds)
  volume.connect(context.destination)
  volume
}

fn noise(context: AudioContext, seconds: F64) -> AudioBuffer {
  length = (context.sample_rate * seconds).to_int_clamped(1, 100_000)
  buffer = AudioBuffer(length: length, sample_rate: context.sample_rate)
  samples = Random.bytes(length).map(byte => F32(byte) / 128.0 - 1.0)
  buffer.copy_to_channel(Float32Array(samples), 0)
  buffer
}
