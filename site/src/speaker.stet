// Plays notes as plucked strings.
import browser
import ./memory
import ./tune { Note }

const ring_time = 0.7

var audio: AudioContext? = none

// Some browsers allow sound only if it's first asked for during a click or a key press.
pub fn wake() {
  if not memory.has_sound { return }
  if @audio is none and window.supports("AudioContext") { @audio = AudioContext() }
}

pub fn play(notes: [Note]) {
  if notes.is_empty() or not memory.has_sound { return }
  wake()
  context = @audio else return
  for note in notes { pluck(context, note) }
}

fn pluck(context: AudioContext, note: Note) {
  start = context.current_time + note.delay
  tone = OscillatorNode(context, frequency: note.hertz(), type: :triangle)
  volume = GainNode(context, gain: 0.0)
  volume.gain.set_value_at_time(0.0, start)
  volume.gain.linear_ramp_to_value_at_time(note.volume, start + 0.005)
  volume.gain.exponential_ramp_to_value_at_time(0.001, start + ring_time)
  tone.connect(volume)
  volume.connect(context.destination)
  tone.start(start)
  tone.stop(start + ring_time)
}
