// The evening behind the juggler, and the fireworks for a win. Its colors follow the season.
import math { tau }
import random
import ../rules/calendar { Month }
import ../rules/puzzle { Appointment }
import ./curves { Point }
import ./layout { Row, day_width, ground, x_of }
import ./things { color }

pub type Season = winter | spring | summer | autumn

pub table season_of(month: Month) -> Season {
  :december or :january or :february  => :winter
  :march or :april or :may            => :spring
  :june or :july or :august           => :summer
  :september or :october or :november => :autumn
}

// The scenery runs on past both ends of the month, for windows that are wider than the picture.
const first_column = -30
const last_column = 63

pub view Scenery(month: Month, row: Row) {
  <path class="stars" d={stars(Int(month), 140, row.layout.sky)}/>
  <path class="stars bright" d={stars(Int(month) + 12, 36, row.layout.sky)}/>
  <path
    class="moon"
    transform="translate({x_of(29)} {-0.88 * row.layout.sky})"
    d="M 3 -19 a 19 19 0 1 0 15 27 a 16 16 0 0 1 -15 -27 z"
  />
  <path class="far-hills" d={hills(ground - 36.0, 13.0, F64(Int(month)))}/>
  for column in first_column..=last_column if column.floor_mod(7) is 1 | 4 {
    size = if column.floor_mod(7) == 1 { 1.0 } else { 0.75 }
    <g transform="translate({F64(column) * day_width} {ground - 6.0}) scale({size})">
      if column.floor_mod(3) == 0 { <Cottage/> } else { <Tree season={season_of(month)}/> }
    </g>
  }
  <path class="near-hills" d={hills(ground - 11.0, 4.0, F64(Int(month)) + 2.0)}/>
  <rect class="ground" x="-4000" y={ground + 6.0} width="10000" height="200"/>
}

// Each star is a line of no length, so that one path can hold them all.
fn stars(seed: Int, count: Size, sky: F64) -> Text {
  var rng = random.new(seed), path = ""
  for _ in 0..count {
    x = x_of(first_column) + rng.float() * F64(last_column - first_column) * day_width
    star = Point { x, y: -sky * (0.2 + 0.85 * rng.float()) }
    path.add("M {star.text()} h 0 ")
  }

  path
}

fn hills(level: F64, swell: F64, shift: F64) -> Text {
  var path = "M {x_of(first_column)} {ground + 8.0}"
  for half_column in 2 * first_column..=2 * last_column {
    along = F64(half_column) / 2.0
    rise = (along * 0.5 + shift).sin() + 0.5 * (along * 0.83 + 2.0 * shift).sin()
    crest = Point { x: along * day_width, y: level - swell * rise }
    path.add(" L {crest.text()}")
  }

  "{path} V {ground + 8.0} z"
}

view Tree(season: Season) {
  <rect class="wall" x="-1.5" y="-14" width="3" height="18"/>
  if season == :winter {
    <path class="leaves" d="M 0 -40 l 8 14 h -4 l 9 16 h -26 l 9 -16 h -4 z"/>
  } else {
    <path class="leaves" d="M -7 -12 a 8 8 0 0 1 -2 -15 a 9 9 0 0 1 18 0 a 8 8 0 0 1 -2 15 z"/>
  }
}

view Cottage() {
  <path class="wall" d="M -12 4 v -22 h -3 l 15 -13 l 6 5 v -5 h 4 v 8.5 l 5 4.5 h -3 v 22 z"/>
  <path class="window" d="M -7 -17 h 5 v 6 h -5 z M 2 -17 h 5 v 6 h -5 z"/>
}

// One goes up over each appointment, in the color of its thing.
pub view Firework(appointment: Appointment, number: Int, row: Row) {
  live altitude = row.layout.sky * if number % 2 == 0 { 0.72 } else { 0.55 }

  <g transform="translate({x_of(appointment.date)} {-@altitude})">
    <g class="firework" stroke={color(appointment.thing)} style.animation-delay="{number * 220}ms">
      for ray in 0..18 {
        angle = F64(ray) * tau / 18.0
        reach = if ray % 2 == 0 { 74.0 } else { 56.0 }
        <line x2={reach * angle.cos()} y2={reach * angle.sin()}/>
      }
    </g>
  </g>
}
