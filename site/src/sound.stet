// The puff of the exhaust.
import browser
import random

pub var is_on = true

// A browser allows sound only after a click or a key press, so this is made for the first run.
var audio: AudioContext? = none

pub fn toggle() {
  @is_on = not @is_on
  wake()
}

pub fn wake() {
  if @is_on and @audio is none and window.supports("AudioContext") { @audio = AudioContext() }
}

// A burst of filtered noise, which is louder and brighter for a strength that's nearer to 1.
pub fn puff(strength: F64) {
  if not @is_on { return }
  context = @audio else return
  now = context.current_time
  hiss = AudioBufferSourceNode(context, buffer: noise(context))
  filter = BiquadFilterNode(context, type: :bandpass, frequency: 500.0 + 900.0 * strength)
  volume = GainNode(context)
  volume.gain.set_value_at_time(0.02 + 0.7 * strength * strength, now)
  volume.gain.exponential_ramp_to_value_at_time(0.001, now + 0.4)
  hiss.connect(filter)
  filter.connect(volume)
  volume.connect(context.destination)
  hiss.start(now)
}

fn noise(context: AudioContext) -> AudioBuffer {
  var generator = random.new(1)
  samples = List.filled_by(9_600, _ => F32(2.0 * generator.float() - 1.0))
  buffer = context.create_buffer(1, samples.size, 24_000)
  buffer.copy_to_channel(samples, 0)
  buffer
}
