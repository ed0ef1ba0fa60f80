// The horn, the whistle and the fanfare.
import browser
import storage
import ./rules/game { Phase }

live muting = storage.slot("muted", false)
pub live is_muted = @muting.value

// A browser allows sound only after a click or a key press, so this is made for the first note.
var audio: AudioContext? = none

// Each note is a pitch in hertz and a length in seconds.
table tune(phase: Phase) -> List<(F64, F64)> {
  :running_on => [(392.0, 0.14), (392.0, 0.3)]
  :parting    => [(2093.0, 0.07), (2349.0, 0.2)]
  :won        => [(392.0, 0.13), (523.0, 0.13), (659.0, 0.13), (784.0, 0.28), (659.0, 0.13), (784.0, 0.7)]
  :dusk       => [(587.0, 0.5), (494.0, 0.9)]
}

pub fn toggle() { @muting.set(not @is_muted) }

pub fn announce(phase: Phase) {
  if @is_muted { return }
  if @audio is none and window.supports("AudioContext") { @audio = AudioContext() }
  context = @audio else return
  var start = context.current_time
  for (pitch, length) in tune(phase) {
    sound_note(context, pitch, start, start + length)
    start += length
  }
}

fn sound_note(context: AudioContext, pitch: F64, start: F64, end: F64) {
  tone = OscillatorNode(context, frequency: pitch, type: :triangle)
  volume = GainNode(context)
  volume.gain.set_value_at_time(0.0, start)
  volume.gain.linear_ramp_to_value_at_time(0.1, start + 0.02)
  volume.gain.linear_ramp_to_value_at_time(0.0, end)
  tone.connect(volume)
  volume.connect(context.destination)
  tone.start(start)
  tone.stop(end)
}
