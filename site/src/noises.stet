// The grunt and the slosh, which are both synthesized.
import browser
import random
import storage
import ./rules/angle { full_turn }
import ./rules/swing { Swing }

data Speaker { context: AudioContext, volume: GainNode, hiss: AudioBuffer }

// A browser allows sound only after a press, so this is made for the first grunt.
var speaker: Speaker? = none

live preference = storage.slot("sound", true)
pub live is_on = @preference.value

pub fn toggle() { @preference.set(not @is_on) }

task follow_preference {
  restart on @is_on

  if @speaker is some(speaker) {
    speaker.volume.gain.value = if @is_on { 1.0 } else { 0.0 }
  }
}

// A longer roll gets a deeper grunt and a louder slosh.
pub fn play(swing: Swing) {
  if not @is_on or not window.supports("AudioContext") { return }
  output = @speaker else Speaker()
  effort = F64(swing.turn().abs()) / F64(full_turn / 2)
  output.grunt(effort)
  output.slosh(effort)
  @speaker = output
}

fn Speaker.new() -> Speaker {
  context = AudioContext()
  volume = GainNode(context)
  volume.connect(context.destination)

  var rng = random.new(1)
  samples = List.filled_by(44_100, _ => F32(rng.float() * 2.0 - 1.0))
  hiss = AudioBuffer(length: samples.size, sample_rate: 44_100)
  hiss.copy_to_channel(Float32Array(samples), 0)
  Speaker { context, volume, hiss }
}

fn Speaker.grunt(self, effort: F64) {
  now = @context.current_time
  (pitch, length) = (125.0 - 40.0 * effort, 0.3 + 0.4 * effort)
  voice = OscillatorNode(@context, type: :sawtooth)
  mouth = BiquadFilterNode(@context, type: :lowpass, q: 7)
  swell(voice.frequency, now, length, (pitch, 1.2 * pitch, 0.6 * pitch))
  swell(mouth.frequency, now, length, (220.0, 620.0, 140.0))
  @sound(voice, mouth, now, length, 0.2)
}

fn Speaker.slosh(self, effort: F64) {
  (start, length) = (@context.current_time + 0.3, 1.2 + 2.0 * effort)
  foam = AudioBufferSourceNode(@context, buffer: @hiss, loop_value: true)
  wave = BiquadFilterNode(@context, type: :bandpass, q: 1.2)
  swell(wave.frequency, start, length, (180.0, 500.0 + 700.0 * effort, 260.0))
  @sound(foam, wave, start, length, 0.05 + 0.35 * effort)
}

fn Speaker.sound(
  self,
  source: AudioScheduledSourceNode,
  filter: BiquadFilterNode,
  start: F64,
  length: F64,
  loudness: F64,
) {
  envelope = GainNode(@context, gain: 0)
  swell(envelope.gain, start, length, (0.0, loudness, 0.0))
  source.connect(filter)
  filter.connect(envelope)
  envelope.connect(@volume)
  source.start(start)
  source.stop(start + length)
}

// Moves a setting through three values, and reaches the second a quarter of the way along.
fn swell(setting: AudioParam, start: F64, length: F64, values: (F64, F64, F64)) {
  setting.set_value_at_time(values.0, start)
  setting.linear_ramp_to_value_at_time(values.1, start + length / 4.0)
  setting.linear_ramp_to_value_at_time(values.2, start + length)
}
