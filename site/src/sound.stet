// The sounds, which are all made up on the spot.
import browser
import storage

live muted = storage.slot("muted", false)
pub live is_muted = @muted.value

// A browser allows sound only after a click or a key press, so this is made for the first sound.
var audio: AudioContext? = none

pub fn toggle() { @muted.set(not @is_muted) }

// A knock at this speed, in centimetres a second, is as loud as they get.
const hardest_knock = 400.0

// Below this speed a piece is only rubbing along something, which would make a buzz of knocks.
const softest_knock = 15.0

pub fn shove() { note(170.0, 70.0, volume: 0.25, seconds: 0.25) }

pub fn knock(speed: F64) {
  if speed < softest_knock { return }
  note(120.0, 40.0, volume: 0.1 + 0.5 * min(speed / hardest_knock, 1.0), seconds: 0.15)
}

pub fn missed() { note(220.0, 150.0, volume: 0.12, seconds: 0.4) }

pub fn placed() { chime([523.25, 783.99]) }

pub fn finished() { chime([523.25, 659.25, 783.99, 1046.5]) }

fn chime(frequencies: [F64]) {
  for i, frequency in frequencies {
    note(frequency, frequency, volume: 0.12, seconds: 0.6, delay: F64(i) * 0.11)
  }
}

// Plays a tone that slides from one frequency to another as it dies away.
fn note(from: F64, to: F64, volume: F64 = 0.2, seconds: F64 = 0.5, delay: F64 = 0.0) {
  if @is_muted { return }
  if @audio is none and window.supports("AudioContext") { @audio = AudioContext() }
  context = @audio else return
  start = context.current_time + delay
  tone = OscillatorNode(context, type: :triangle)
  tone.frequency.set_value_at_time(from, start)
  tone.frequency.exponential_ramp_to_value_at_time(to, start + seconds)
  fade = GainNode(context)
  fade.gain.set_value_at_time(volume, start)
  fade.gain.exponential_ramp_to_value_at_time(0.001, start + seconds)
  tone.connect(fade)
  fade.connect(context.destination)
  tone.start(start)
  tone.stop(start + seconds)
}
