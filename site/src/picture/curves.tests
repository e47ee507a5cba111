import ./layout { layout_for, panorama }

test "an arc runs from one date's column to another's, and the highest just fills the sky" {
  highest = curve(panorama, 1, 15)
  expect highest.point_at(1.0) == Point { x: 60.0, y: 0.0 }
  expect highest.point_at(8.0) == Point { x: 340.0, y: -250.0 }
  expect highest.point_at(15.0) == Point { x: 620.0, y: 0.0 }
}

test "half of an arc ends level, at its top" {
  expect curve(panorama, 1, 15).path_between(1.0, 8.0) == "M 60.0 0.0 Q 200.0 -250.0 340.0 -250.0"
}

test "a longer throw goes higher" {
  height = each(1..14)
  expect curve(panorama, 0, height).apex < curve(panorama, 0, height + 1).apex
}

test "five level things stand side by side, wherever they are in a row" {
  row = Row { first: 11, layout: layout_for(360, 740) }
  for (x, first) in [(440.0, 452.5), (460.0, 452.5), (660.0, 610.0), (860.0, 767.5)] {
    expect spread_out(List.filled(5, Point { x, y: 0.0 }), row).map(point => point.x)
      == List.filled_by(5, i => first + 25.0 * F64(i))
  }
}

test "a thing in hand stays there when others crowd together high above it" {
  row = Row { first: 11, layout: layout_for(360, 740) }
  points = [0.0, -90.0, -90.0, -90.0].map(y => Point { x: 460.0, y })
  expect spread_out(points, row).map(point => point.x) == [460.0, 452.5, 477.5, 502.5]
}
