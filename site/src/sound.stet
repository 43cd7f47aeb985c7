// The game's few sounds, each of which is one note that slides and fades.
import browser
import storage

pub table Sound | from_pitch: F64 | to_pitch: F64 | seconds: F64 {
  gloop         | 340.0           | 90.0          | 0.35
  snap          | 600.0           | 1500.0        | 0.07
  chime         | 1050.0          | 2640.0        | 0.5
  scolding      | 220.0           | 150.0         | 0.7
  bell          | 1320.0          | 1310.0        | 1.4
}

live muted = storage.slot("muted", false)
pub live is_muted = @muted.value

// A browser allows sound only after a click or a key press, so this is made for the first note.
var audio: AudioContext? = none

pub fn toggle() { @muted.set(not @is_muted) }

pub fn play(note: Sound) {
  claim if old @is_muted { ring never called } else { ring(note) called }

  if not @is_muted { ring(note) }
}

fn ring(note: Sound) {
  if @audio is none and window.supports("AudioContext") { @audio = AudioContext() }
  context = @audio else return
  (start, end) = (context.current_time, context.current_time + note.seconds)
  tone = OscillatorNode(context, type: :triangle)
  tone.frequency.set_value_at_time(note.from_pitch, start)
  tone.frequency.exponential_ramp_to_value_at_time(note.to_pitch, end)
  volume = GainNode(context)
  volume.gain.set_value_at_time(0.2, start)
  volume.gain.exponential_ramp_to_value_at_time(0.005, end)
  tone.connect(volume)
  volume.connect(context.destination)
  tone.start(start)
  tone.stop(end)
}
