// The browser's audio, behind a port so that tests can listen to it.
import browser

// The pitch is in hertz, and the times are in seconds.
pub data Note { pitch: F64, delay: F64 = 0.0, length: F64 = 0.5 }

pub port Speaker {
  ring(note: Note)
}

// A browser allows sound only after a click or a key press, so this is made for the first note.
var audio: AudioContext? = none

fn audio_context() -> AudioContext? {
  if @audio is none and window.supports("AudioContext") { @audio = AudioContext() }
  @audio
}

pub data BrowserSpeaker {}

pub BrowserSpeaker is Speaker {
  fn ring(self, note: Note) {
    context = audio_context() else return
    start = context.current_time + note.delay
    tone = OscillatorNode(context, frequency: note.pitch, type: :triangle)
    volume = GainNode(context, gain: 0.0)
    volume.gain.set_value_at_time(0.0, start)
    volume.gain.linear_ramp_to_value_at_time(0.09, start + 0.01)
    volume.gain.exponential_ramp_to_value_at_time(0.001, start + note.length)
    tone.connect(volume)
    volume.connect(context.destination)
    tone.start(start)
    tone.stop(start + note.length)
  }
}
