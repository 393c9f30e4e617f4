import browser

const note_seconds = 1.8

pub var is_muted = false

// A browser allows sound only after a click or a key press, so these are made for the first note.
// The compressor keeps a strum of many cables from clipping.
var output: (AudioContext, DynamicsCompressorNode)? = none

pub fn toggle_mute() { @is_muted = not @is_muted }

pub fn play_note(frequency: F64) {
  if not @is_muted { Speaker.play(frequency) }
}

// Notes go out through a port, so that a test can hear them.
pub port Speaker {
  play(frequency: F64)
}

pub data BrowserSpeaker {}

pub BrowserSpeaker is Speaker {
  fn play(self, frequency: F64) { sound_string(frequency) }
}

// A plucked string starts bright, and loses its overtones before it fades.
fn sound_string(frequency: F64) {
  if @output is none and window.supports("AudioContext") { switch_on() }
  (context, compressor) = @output else return
  now = context.current_time
  string = OscillatorNode(context, frequency: frequency, type: :sawtooth)
  damper = BiquadFilterNode(context, type: :lowpass)
  damper.frequency.set_value_at_time(frequency * 8.0, now)
  damper.frequency.exponential_ramp_to_value_at_time(frequency * 1.3, now + 0.3)
  volume = GainNode(context)
  volume.gain.set_value_at_time(0.14, now)
  volume.gain.exponential_ramp_to_value_at_time(0.0005, now + note_seconds)
  string.connect(damper)
  damper.connect(volume)
  volume.connect(compressor)
  string.start(now)
  string.stop(now + note_seconds)
}

fn switch_on() {
  context = AudioContext()
  compressor = DynamicsCompressorNode(context)
  compressor.connect(context.destination)
  @output = (context, compressor)
}
