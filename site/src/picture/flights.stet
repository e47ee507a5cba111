// The things in the air, and the colored trails that they leave.
import ../game { game }
import ../rules/replay { hand_on, landed_by, sky_at }
import ../rules/run { Flight }
import ./curves { arc_of, spread_out }
import ./layout { Row, x_of }
import ./things { Drawing, color }

pub view Trails(game: game, row: Row) {
  live landed = landed_by(game.run, game.today)
  live aloft = sky_at(game.run, game.time).filter(flight => flight.lands > game.today)

  for flight in @landed if row.crosses(flight.thrown, flight.lands) key flight.thrown {
    <path
      class="trail"
      data-thing={flight.thing.name}
      stroke={color(flight.thing)}
      d={arc_of(flight, row.layout).path()}
    />
  }
  for flight in @aloft if row.crosses(flight.thrown, flight.lands) key flight.thing {
    arc = arc_of(flight, row.layout)
    <g class="aloft" data-thing={flight.thing.name} stroke={color(flight.thing)}>
      <path class="behind" d={arc.path_between(arc.from, game.time)}/>
      // This is drawn back from the landing, so that its dots hold still.
      <path class="ahead" d={arc.path_between(arc.to, game.time)}/>
    </g>
  }
}

pub view Flights(game: game, row: Row) {
  live sky = sky_at(game.run, game.time)
  live points = spread_out(@sky.map(flight => arc_of(flight, row.layout).point_at(game.time)), row)

  if hand_on(game.run, game.today, game.today) == :double_catch { <Crash date={game.today}/> }
  for i, flight in @sky key flight.thing {
    <g
      class="flying"
      data-thing={flight.thing.name}
      transform="translate({@points[i].text()}) rotate({spin(flight, game.time)})"
    >
      <Drawing thing={flight.thing} scale={row.layout.thing_size / 30.0}/>
    </g>
  }
}

// A thing turns a whole number of times, so it's the right way up when it's caught.
fn spin(flight: Flight, time: F64) -> Text {
  start = max(flight.thrown, 0)
  turns = (flight.lands - start + 2) / 4
  (360.0 * F64(turns) * (time - F64(start)) / F64(flight.lands - start)).to_fixed(0)
}

view Crash(date: Int) {
  <g transform="translate({x_of(date)} -5) scale(0.76)">
    <path
      class="crash"
      d="M 0 -46 l 9 22 l 24 -14 l -7 22 l 26 3 l -21 14 l 17 19 l -26 -4 l -3 20 l -18 -15 l -16 16 l -5 -21 l -27 3 l 16 -19 l -22 -15 l 26 -2 l -6 -23 l 23 15 z"
    />
  </g>
}
