// The sounds, which are all made from a few sliding tones.
import browser
import storage

import ./rules/crossing { Event, FlapSize }

live muted = storage.slot("muted", false)
pub live is_muted = @muted.value

// A browser allows sound only after a click or a key press, so this is made when a game starts.
var audio: AudioContext? = none

pub fn wake() {
  if @audio is none and window.supports("AudioContext") { @audio = AudioContext() }
}

pub fn toggle() { @muted.set(not @is_muted) }

pub fn quack(size: FlapSize) {
  for delay in [0.0, 0.17] { tone(:sawtooth, 430.0, 290.0, 0.14, 0.2, delay: delay) }
  if size == :ordinary { return }

  // A big flap has a deeper voice under those two, and ends on a long quack in both.
  for delay in [0.0, 0.17] { tone(:sawtooth, 215.0, 145.0, 0.14, 0.2, delay: delay) }
  for pitch in [480.0, 240.0] {
    tone(:sawtooth, pitch, pitch * 0.55, 0.45, 0.22, delay: 0.34)
  }
}

pub fn play(event: Event) {
  match event {
    :caught_eye(_) => tone(:triangle, 1900.0, 1450.0, 0.55, 0.05, delay: 0.15)
    :close_call(_) => peep()
    :horn => {
      for pitch in [349.0, 440.0] { tone(:square, pitch, pitch, 0.6, 0.09) }
      peep()
    }
    :reached_strip => tune([523.0, 659.0])
    :reached_home => tune([523.0, 659.0, 784.0, 659.0, 784.0, 1047.0])
  }
}

// This follows the usual tune for arriving.
pub fn fanfare() {
  tune([784.0, 880.0, 988.0, 1047.0, 1319.0, 1047.0, 1319.0, 1568.0], delay: 0.9)
}

fn peep() {
  for duckling in 0..9 {
    pitch = 2100.0 + 140.0 * F64(duckling * 4 % 9)
    tone(:sine, pitch, pitch * 1.3, 0.09, 0.06, delay: 0.07 * F64(duckling))
  }
}

fn tune(pitches: [F64], delay: F64 = 0.0) {
  for beat, pitch in pitches {
    tone(:triangle, pitch, pitch, 0.35, 0.16, delay: delay + 0.12 * F64(beat))
  }
}

// Slides from one pitch to another. The filter takes the edge off the harsher shapes.
fn tone(shape: OscillatorType, from: F64, to: F64, seconds: F64, loudness: F64, delay: F64 = 0.0) {
  if @is_muted { return }
  context = @audio else return
  start = context.current_time + delay
  end = start + seconds

  source = OscillatorNode(context, type: shape)
  source.frequency.set_value_at_time(from, start)
  source.frequency.exponential_ramp_to_value_at_time(to, end)
  filter = BiquadFilterNode(context, type: :lowpass, frequency: 4.0 * from)
  volume = GainNode(context)
  volume.gain.set_value_at_time(0, start)
  volume.gain.linear_ramp_to_value_at_time(loudness, start + 0.015)
  volume.gain.linear_ramp_to_value_at_time(0, end)

  source.connect(filter)
  filter.connect(volume)
  volume.connect(context.destination)
  source.start(start)
  source.stop(end)
}
