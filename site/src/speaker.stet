// The browser's audio, behind a port so that tests can listen to it.
import browser

// The pitch is in hertz, and the times are in seconds.
pub data Note { pitch: F64, delay: F64 = 0.0, length: F64 = 0.5 }

pub port Speaker {
  ring(note: Note)
}

// Audio that isn't running has a stopped clock, so whatever is scheduled on it would all sound
// together when it starts. A note waits this long for it to start, and is otherwise dropped.
const longest_wait = 150ms

// Every note goes through `outlet`, so that they can all be cut off.
data Audio { context: AudioContext, outlet: GainNode }

// A browser allows sound only after a click or a key press, so this is made for the first note.
var audio: Audio? = none

fn with_new_outlet(context: AudioContext) -> Audio {
  outlet = GainNode(context)
  outlet.connect(context.destination)
  Audio { context, outlet }
}

task cut_off_when_interrupted {
  run while @audio is not none

  while @audio is some(playing) {
    _ = await playing.context.next_statechange()
    if playing.context.state != :running {
      playing.outlet.disconnect()
      @audio = with_new_outlet(playing.context)
    }
  }
}

// A note that's still waiting gives way to the next with the same delay, so a slide can't pile up.
action ring_once_running(context: AudioContext, note: Note, delay: F64) {
  restart if running for delay

  asked = Clock.monotonic()
  await context.resume() catch _ { return }
  if Clock.monotonic() - asked <= longest_wait and @audio is some(running) {
    schedule(running, note)
  }
}

fn schedule(running: Audio, note: Note) {
  start = running.context.current_time + note.delay
  tone = OscillatorNode(running.context, frequency: note.pitch, type: :triangle)
  volume = GainNode(running.context, gain: 0.0)
  volume.gain.set_value_at_time(0.0, start)
  volume.gain.linear_ramp_to_value_at_time(0.09, start + 0.01)
  volume.gain.exponential_ramp_to_value_at_time(0.001, start + note.length)
  tone.connect(volume)
  volume.connect(running.outlet)
  tone.start(start)
  tone.stop(start + note.length)
}

fn ring_in_time(note: Note) {
  if @audio is none and window.supports("AudioContext") { @audio = with_new_outlet(AudioContext()) }
  current = @audio else return
  if current.context.state == :running {
    schedule(current, note)
  } else {
    ring_once_running(current.context, note, note.delay)
  }
}

pub data BrowserSpeaker {}

pub BrowserSpeaker is Speaker {
  fn ring(self, note: Note) { ring_in_time(note) }
}
