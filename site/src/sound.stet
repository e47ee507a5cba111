// Each thing has a note that sounds as it's caught, so every list plays its own tune.
import storage
import ./rules/run { Run }
import ./speaker { Note, Speaker }

// A pentatonic scale in hertz, in which any order of notes sounds well.
const scale = [523.25, 392.0, 659.25, 440.0, 587.33, 783.99]
const fanfare = [523.25, 659.25, 783.99, 1046.5]

live muted = storage.slot("muted", false)
pub live is_muted = @muted.value

pub fn toggle() { @muted.set(not @is_muted) }

pub fn play_day(run: Run, date: Int) {
  day = run.day(date) else return
  match day.hand {
    :holding(thing) => {
      place = day.sky.find_where(flight => flight.thing == thing)
        else panic("what's in hand came from the sky")
      pitch = scale[place % scale.size]
      ring(Note { pitch })
      if run.puzzle.appointments.any(each => each.date == date and run.keeps(each)) {
        ring(Note { pitch: pitch * 3.0, delay: 0.08 })
      }
    }
    :empty => ring(Note { pitch: 110.0 })
    :double_catch => for pitch in [138.6, 146.8, 207.7] { ring(Note { pitch, length: 1.2 }) }
  }
}

pub fn play_fanfare() {
  for i, pitch in fanfare {
    ring(Note { pitch, delay: 0.3 + 0.11 * F64(i), length: 1.2 })
  }
}

fn ring(note: Note) {
  if not @is_muted { Speaker.ring(note) }
}
