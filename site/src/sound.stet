// Each stretch of thread sounds as a string of its length would, so 3, 4 and 5 make a chord.
import browser

const hertz_of_one_unit = 1760.0
const ring_seconds = 0.7

// A browser allows sound only after a click or a key press, so this is made for the first note.
var audio: AudioContext? = none

pub fn pluck(length: Int) {
  if @audio is none and window.supports("AudioContext") { @audio = AudioContext() }
  context = @audio else return
  now = context.current_time
  tone = OscillatorNode(context, frequency: hertz_of_one_unit / F64(length), type: :triangle)
  volume = GainNode(context)
  volume.gain.set_value_at_time(0.15, now)
  volume.gain.exponential_ramp_to_value_at_time(0.001, now + ring_seconds)
  tone.connect(volume)
  volume.connect(context.destination)
  tone.start(now)
  tone.stop(now + ring_seconds)
}
