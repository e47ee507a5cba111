// The fields for a month's arrivals and its appointments.
import icons { Icon }
import ../desk/button { Button }
import ../picture/things { ThingIcon }
import ../rules/calendar { Month }
import ../rules/entries { new_appointment, new_arrival }
import ../rules/limits { Fault, fewest_things, most_appointments, most_things }
import ../rules/pattern { highest_throw }
import ../rules/puzzle { Appointment, Arrival, Puzzle, Thing }
import ../wording { ordinal }
import ./reasons

pub view Arrivals(puzzle: Puzzle, on.change: List<Arrival>) {
  fn put(place: Int, arrival: Arrival) {
    var arrivals = puzzle.arrivals
    arrivals[place] = arrival
    on.change(arrivals)
  }

  fn add() {
    arrival = new_arrival(puzzle) else return
    Window.focus("thing-{puzzle.arrivals.size}")
    on.change(puzzle.arrivals + [arrival])
  }

  fn remove(place: Int) {
    on.change(puzzle.arrivals[..place] + puzzle.arrivals[place + 1..])
    Window.focus("add-thing")
  }

  <section class="arrival-fields" aria-labelledby="arrivals-title">
    <h3 id="arrivals-title">
      "The things "
      <small>"{fewest_things} to {most_things}, and when each first comes down"</small>
    </h3>
    <ul>
      for place, arrival in puzzle.arrivals key place {
        faults = limits.arrival_faults(puzzle, arrival)
        <li class.marked={not faults.is_empty()}>
          <ThingIcon thing={arrival.thing}/>
          <select
            id="thing-{place}"
            aria-label="Thing {place + 1}"
            aria-invalid={faults.any(fault => fault is :repeated_thing(_))}
            aria-describedby="thing-fault-{place}"
            value={arrival.thing}
            on.change={put(place, Arrival { ..arrival, thing: value })}
          >
            for thing in Thing.all { <option value={thing.name}>{thing.noun}</option> }
          </select>
          <select
            aria-label="First landing of thing {place + 1}"
            aria-invalid={faults.any(fault => fault is :shared_arrival(_))}
            aria-describedby="thing-fault-{place}"
            value={arrival.date}
            on.change={put(place, Arrival { ..arrival, date: value })}
          >
            <Dates month={puzzle.month} last={highest_throw}/>
          </select>
          <Remove aria-label="Take out thing {place + 1}" on.click={remove(place)}/>
          <Faults id="thing-fault-{place}" faults={faults}/>
        </li>
      }
    </ul>
    <Faults faults={limits.thing_count_faults(puzzle)}/>
    <Button id="add-thing" class="add" is_spent={new_arrival(puzzle) is none} on.press={add()}>
      <Icon name={icons.plus}/>
      "Add a thing"
    </Button>
  </section>
}

pub view Appointments(puzzle: Puzzle, on.change: List<Appointment>) {
  fn put(place: Int, appointment: Appointment) {
    var appointments = puzzle.appointments
    appointments[place] = appointment
    on.change(appointments)
  }

  fn add() {
    appointment = new_appointment(puzzle) else return
    Window.focus("appointment-{puzzle.appointments.size}")
    on.change(puzzle.appointments + [appointment])
  }

  fn remove(place: Int) {
    on.change(puzzle.appointments[..place] + puzzle.appointments[place + 1..])
    Window.focus("add-appointment")
  }

  <section class="appointment-fields" aria-labelledby="appointments-title">
    <h3 id="appointments-title">
      "The diary " <small>"1 to {most_appointments} appointments, in any order"</small>
    </h3>
    <ul>
      for place, appointment in puzzle.appointments key place {
        faults = limits.appointment_faults(puzzle, appointment)
        <li class.marked={not faults.is_empty()}>
          // Every date is offered, so that a change of month never changes an appointment.
          <select
            id="appointment-{place}"
            aria-label="Date of appointment {place + 1}"
            aria-invalid={faults.any(fault => fault is :not_in_month(_, _) | :shared_date(_))}
            aria-describedby="appointment-fault-{place}"
            value={appointment.date}
            on.change={put(place, Appointment { ..appointment, date: value })}
          >
            <Dates month={puzzle.month} last={31}/>
          </select>
          <select
            aria-label="Thing for appointment {place + 1}"
            aria-invalid={faults.any(fault => fault is :missing_thing(_))}
            aria-describedby="appointment-fault-{place}"
            value={appointment.thing}
            on.change={put(place, Appointment { ..appointment, thing: value })}
          >
            for thing in Thing.all {
              if thing == appointment.thing or puzzle.arrivals.any(each => each.thing == thing) {
                <option value={thing.name}>{thing.noun}</option>
              }
            }
          </select>
          <label>
            "for"
            <input
              aria-label="Occasion for appointment {place + 1}"
              aria-invalid={faults.any(fault => fault is :blank_occasion(_) | :long_occasion(_, _))}
              aria-describedby="appointment-fault-{place}"
              autocomplete="off"
              autocapitalize="off"
              placeholder="an occasion"
              value={appointment.occasion}
              on.input={put(place, Appointment { ..appointment, occasion: value })}
            />
          </label>
          <Remove aria-label="Take out appointment {place + 1}" on.click={remove(place)}/>
          <Faults id="appointment-fault-{place}" faults={faults}/>
        </li>
      }
    </ul>
    <Faults faults={limits.appointment_count_faults(puzzle)}/>
    <Button
      id="add-appointment"
      class="add"
      is_spent={new_appointment(puzzle) is none}
      on.press={add()}
    >
      <Icon name={icons.plus}/>
      "Add an appointment"
    </Button>
  </section>
}

// The number comes first, so that typing it picks the date.
view Dates(month: Month, last: Int) {
  for date in 1..=last {
    <option value="{date}">
      if date > month.last_date {
        {ordinal(date)}
      } else {
        "{ordinal(date)}, {month.weekday(date).short}"
      }
    </option>
  }
}

view Remove(...button) {<button class="ghost icon remove" ...><Icon name={icons.x}/></button>}

view Faults(faults: [Fault], ...p) {
  if not faults.is_empty() { <p class="fault" ...>{reasons.at_fault(faults)}</p> }
}
