// A few soft notes, like a music box's.
import browser
import storage

// These are a pentatonic scale, in hertz, so that any run of them makes a tune.
const scale = [293.66, 349.23, 392.0, 440.0, 523.25]

live setting = storage.slot("is-sound-on", true)
pub live is_on = @setting.value

// A browser allows sound only after a click or a key press, so this is made for the first note.
var audio: AudioContext? = none

pub fn toggle() {
  @setting.set(not @is_on)
  chime(5)
}

// Plays the note that's this many steps up the scale.
pub fn chime(step: Int) {
  if not @is_on { return }
  if @audio is none and window.supports("AudioContext") { @audio = AudioContext() }
  context = @audio else return
  now = context.current_time
  frequency = scale[step % scale.size] * F64(1 << (step / scale.size))
  tone = OscillatorNode(context, frequency: frequency, type: :triangle)
  volume = GainNode(context)
  volume.gain.set_value_at_time(0.0, now)
  volume.gain.linear_ramp_to_value_at_time(0.12, now + 0.008)
  volume.gain.exponential_ramp_to_value_at_time(0.001, now + 0.7)
  tone.connect(volume)
  volume.connect(context.destination)
  tone.start(now)
  tone.stop(now + 0.7)
}
