// The calendar's pages, and the tags that hang from those with an appointment.
import ../rules/calendar { Month }
import ../rules/puzzle { Appointment, Arrival }
import ../rules/replay { Status }
import ../rules/run { Hand }
import ./layout { Row, day_width, ground, page_height, x_of }
import ./things { Drawing }

// `hand` is none for a day that hasn't been played.
pub view DayPage(
  month: Month,
  arrivals: [Arrival],
  date: Int,
  hand: Hand? = none,
  is_today: Bool = false,
) {
  live weekday = month.weekday(date)

  <g
    class="page"
    class.weekend={@weekday is :saturday | :sunday}
    class.today={is_today}
    class.trouble={hand is some(:empty | :double_catch)}
    data-date={date}
    transform="translate({x_of(date)} {ground})"
  >
    <rect class="sheet" x="-18.5" width="37" height={page_height} rx="3"/>
    <path class="band" d="M -18.5 14 v -11 q 0 -3 3 -3 h 31 q 3 0 3 3 v 11 z"/>
    <text class="weekday" y="10.5">{@weekday.short}</text>
    <text class="date" y="30">"{date}"</text>
    <g class="hand" transform="translate(0 47)">
      match hand {
        some(:holding(thing)) => <Drawing thing={thing} scale={0.72}/>
        some(:empty) => <text class="note" y="3">"empty"</text>
        some(:double_catch) => <text class="note" y="3">"crash"</text>
        none => {
          for place, arrival in arrivals if arrival.date == date key place {
            <g class="expected"><Drawing thing={arrival.thing} scale={0.72}/></g>
          }
        }
      }
    </g>
  </g>
}

// This keeps two captions from running into each other.
const caption_margin = 3.0

// `diary` has the appointments that share the calendar with this one.
pub view Tag(row: Row, appointment: Appointment, diary: [Appointment], status: Status) {
  live room = row.caption_room(appointment.date, diary.map(each => each.date))

  <g
    class="tag"
    data-status={status.name}
    data-date={appointment.date}
    transform="translate({x_of(appointment.date)} {ground + page_height})"
  >
    <path class="label" d="M 0 1 l 17 11 v 26 q 0 4 -4 4 h -26 q -4 0 -4 -4 v -26 z"/>
    <g transform="translate(0 25)"><Drawing thing={appointment.thing} scale={0.85}/></g>
    // The caption is HTML, since only the browser knows how much of it will fit.
    <foreignObject
      x={caption_margin - F64(@room.before) * day_width / 2.0}
      y="42"
      width={F64(@room.before + @room.after) * day_width / 2.0 - 2.0 * caption_margin}
      height="18"
    >
      <div
        class="caption"
        class.at-start={@room.before < @room.after}
        class.at-end={@room.before > @room.after}
      >
        <span class="occasion">{appointment.occasion}</span>
      </div>
    </foreignObject>
    if status is :kept | :missed {
      <g transform="translate(13 11)">
        <g class="stamp">
          <circle r="8.5"/>
          if status == :kept {
            <path class="tick" d="M -4 0 l 3 3 l 5 -6"/>
          } else {
            <path class="cross" d="M -3 -3 l 6 6 m 0 -6 l -6 6"/>
          }
        </g>
      </g>
    }
  </g>
}
