// The fields for a month's arrivals and its appointments.
import ../picture/things { ThingIcon }
import ../rules/calendar { Month }
import ../rules/limits { fewest_things, most_appointments, most_things }
import ../rules/new_entries { new_appointment, new_arrival }
import ../rules/pattern { highest_throw }
import ../rules/puzzle { Appointment, Arrival, Puzzle, Thing }
import ../wording { ordinal }
import ./entry_list { EntryList, Line, with_entry }

pub view Arrivals(puzzle: Puzzle, on.change: List<Arrival>) {
  <section class="arrival-fields" aria-labelledby="arrivals-title">
    <h3 id="arrivals-title">
      "The things "
      <small>"{fewest_things} to {most_things}, and when each first comes down"</small>
    </h3>
    <EntryList
      noun="thing"
      entries={puzzle.arrivals}
      new_entry={new_arrival(puzzle)}
      faults_of={arrival => limits.arrival_faults(puzzle, arrival)}
      count_faults={limits.thing_count_faults(puzzle)}
      add_label="Add a thing"
      on.change={on.change(value)}
    >
      view fields(arrival, line) {
        <ArrivalFields
          month={puzzle.month}
          arrival={arrival}
          line={line}
          on.change={on.change(with_entry(puzzle.arrivals, line.place, value))}
        />
      }
    </EntryList>
  </section>
}

view ArrivalFields(month: Month, arrival: Arrival, line: Line, on.change: Arrival) {
  <ThingIcon thing={arrival.thing}/>
  <select
    id={line.id}
    aria-label="Thing {line.place + 1}"
    aria-invalid={line.faults.any(fault => fault is :repeated_thing(_))}
    aria-describedby={line.faults_id}
    value={arrival.thing}
    on.change={on.change(Arrival { ..arrival, thing: value })}
  >
    for thing in Thing.all { <option value={thing.name}>{thing.noun}</option> }
  </select>
  <select
    aria-label="First landing of thing {line.place + 1}"
    aria-invalid={line.faults.any(fault => fault is :shared_arrival(_))}
    aria-describedby={line.faults_id}
    value={arrival.date}
    on.change={on.change(Arrival { ..arrival, date: value })}
  >
    <Dates month={month} last={highest_throw}/>
  </select>
}

pub view Appointments(puzzle: Puzzle, on.change: List<Appointment>) {
  <section class="appointment-fields" aria-labelledby="appointments-title">
    <h3 id="appointments-title">
      "The diary " <small>"1 to {most_appointments} appointments, in any order"</small>
    </h3>
    <EntryList
      noun="appointment"
      entries={puzzle.appointments}
      new_entry={new_appointment(puzzle)}
      faults_of={appointment => limits.appointment_faults(puzzle, appointment)}
      count_faults={limits.appointment_count_faults(puzzle)}
      add_label="Add an appointment"
      on.change={on.change(value)}
    >
      view fields(appointment, line) {
        <AppointmentFields
          month={puzzle.month}
          arrivals={puzzle.arrivals}
          appointment={appointment}
          line={line}
          on.change={on.change(with_entry(puzzle.appointments, line.place, value))}
        />
      }
    </EntryList>
  </section>
}

view AppointmentFields(
  month: Month,
  arrivals: [Arrival],
  appointment: Appointment,
  line: Line,
  on.change: Appointment,
) {
  // Every date is offered, so that a change of month never changes an appointment.
  <select
    id={line.id}
    aria-label="Date of appointment {line.place + 1}"
    aria-invalid={line.faults.any(fault => fault is :not_in_month(_, _) | :shared_date(_))}
    aria-describedby={line.faults_id}
    value={appointment.date}
    on.change={on.change(Appointment { ..appointment, date: value })}
  >
    <Dates month={month} last={31}/>
  </select>
  <select
    aria-label="Thing for appointment {line.place + 1}"
    aria-invalid={line.faults.any(fault => fault is :missing_thing(_))}
    aria-describedby={line.faults_id}
    value={appointment.thing}
    on.change={on.change(Appointment { ..appointment, thing: value })}
  >
    for thing in Thing.all {
      if thing == appointment.thing or arrivals.any(each => each.thing == thing) {
        <option value={thing.name}>{thing.noun}</option>
      }
    }
  </select>
  <label>
    "for"
    <input
      aria-label="Occasion for appointment {line.place + 1}"
      aria-invalid={line.faults.any(fault => fault is :blank_occasion(_) | :long_occasion(_, _))}
      aria-describedby={line.faults_id}
      autocomplete="off"
      autocapitalize="off"
      placeholder="an occasion"
      value={appointment.occasion}
      on.input={on.change(Appointment { ..appointment, occasion: value })}
    />
  </label>
}

// The number comes first, so that typing it picks the date.
view Dates(month: Month, last: Int) {
  for date in 1..=last {
    <option value="{date}">
      if date > month.last_date {
        {ordinal(date)}
      } else {
        "{ordinal(date)}, {month.weekday(date).short}"
      }
    </option>
  }
}
