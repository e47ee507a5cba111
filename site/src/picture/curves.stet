// The shape of a throw.
import ../rules/pattern { highest_throw }
import ../rules/run { Flight }
import ./layout { Layout, Row, x_at }

pub data Point { x: F64, y: F64 }

// A parabola from the catch on one date to the catch on a later one.
pub data Curve { from: F64, to: F64, apex: F64 }

// A real throw's height goes with the square of its time, which would leave a 1 too flat to see.
pub fn curve(layout: Layout, from: Int, to: Int) -> Curve {
  claim result.from == F64(from) and result.to == F64(to)

  share = min(F64(to - from) / F64(highest_throw), 1.0)
  Curve { from: F64(from), to: F64(to), apex: layout.sky * share.pow(0.68) }
}

pub fn arc_of(flight: Flight, layout: Layout) -> Curve {
  // However long a throw is, its arc ends on the day that it lands.
  claim result.from == F64(flight.thrown) and result.to == F64(flight.lands)

  curve(layout, flight.thrown, flight.lands)
}

pub fn Curve.point_at(self, time: F64) -> Point {
  progress = (time - @from) / (@to - @from)
  Point { x: x_at(time), y: 4.0 * @apex * progress * (progress - 1.0) }
}

// An SVG path for the part between two times. Any part of a parabola is one quadratic curve.
pub fn Curve.path_between(self, start: F64, end: F64) -> Text {
  (first, middle, last) = (@point_at(start), @point_at((start + end) / 2.0), @point_at(end))
  control = Point { x: middle.x, y: 2.0 * middle.y - (first.y + last.y) / 2.0 }
  "M {first.text()} Q {control.text()} {last.text()}"
}

pub fn Curve.path(self) -> Text { @path_between(@from, @to) }

pub fn Point.text(self) -> Text { "{@x.to_fixed(1)} {@y.to_fixed(1)}" }

// Everything in the air is straight above the juggler, so things would hide each other wherever
// their arcs cross. This has them step aside as they pass, without stepping out of the row.
pub fn spread_out(points: [Point], row: Row) -> List<Point> {
  size = row.layout.thing_size
  List.filled_by(points.size, i => {
    point = points[i]
    before = points[..i].sum(other => crowding(point, other, size))
    after = points[i + 1..].sum(other => crowding(point, other, size))

    // A crowd moves in from the edge as one, so that its things stay apart.
    half_crowd = (before + 1.0 + after) * size / 2.0
    middle = point.x.clamp(row.left() + half_crowd, row.right() - half_crowd)
    Point { ..point, x: middle + (before - after) * size / 2.0 }
  })
}

// This is 1 for things at the same height, and falls to 0 once they're clear of each other.
fn crowding(a: Point, b: Point, size: F64) -> F64 {
  gap = (a.y - b.y) / size
  max(1.0 - gap * gap, 0.0)
}
