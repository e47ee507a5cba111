import ./layout { panorama }

test "an arc runs from one date's column to another's, and the highest just fills the sky" {
  highest = curve(panorama, 1, 15)
  expect highest.point_at(1.0) == Point { x: 60.0, y: 0.0 }
  expect highest.point_at(8.0) == Point { x: 340.0, y: -250.0 }
  expect highest.point_at(15.0) == Point { x: 620.0, y: 0.0 }
}

test "half of an arc ends level, at its top" {
  expect curve(panorama, 1, 15).path_between(1.0, 8.0) == "M 60.0 0.0 Q 200.0 -250.0 340.0 -250.0"
}

test "a longer throw goes higher" {
  height = each(1..14)
  expect curve(panorama, 0, height).apex < curve(panorama, 0, height + 1).apex
}
