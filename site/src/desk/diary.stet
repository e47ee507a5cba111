// The month's appointments, and what has become of each.
import ../game { game }
import ../maker/change { ChangeButton }
import ../maker/sending { CopyButton }
import ../picture/things { ThingIcon }
import ../rules/replay { status }
import ../wording

pub view Diary(game: game) {
  <section class="appointments" aria-labelledby="diary-title">
    <h3 id="diary-title">"The diary " <small>"what has to be in hand, and when"</small></h3>
    <ul class="diary">
      for appointment in game.puzzle.diary() {
        <li data-status={status(game.run, appointment, game.today).name}>
          <span class="when">
            "{game.puzzle.month.weekday(appointment.date).short} {appointment.date}"
          </span>
          <ThingIcon thing={appointment.thing}/>
          <span class="what">
            "The {appointment.thing.noun} for " <bdi>{appointment.occasion}</bdi>
          </span>
          <span class="note">{wording.appointment_note(game.run, appointment, game.today)}</span>
        </li>
      }
    </ul>
    <p class="arrivals">{wording.arrivals(game.puzzle)}</p>
    <div class="offers">
      <ChangeButton class="ghost small outlined" puzzle={game.puzzle}/>
      if game.origin == :made {
        <CopyButton class="ghost small outlined" puzzle={game.puzzle}/>
      }
    </div>
  </section>
}
