import ./samples { position_of }

fn at(latitude: F64, longitude: F64) -> Point {
  Point.toward(position_of(latitude, longitude).direction())
}

test "arcs cross only between the ends of both" {
  (from, to, is_crossed) = each(
    (at(-1.0, 5.0), at(1.0, 5.0), true),
    (at(-1.0, 11.0), at(1.0, 11.0), false),
    (at(-1.0, -175.0), at(1.0, -175.0), false),  // Its great circle crosses, on the far side.
    (at(0.0, 5.0), at(1.0, 5.0), false),
    (at(0.0, 5.0), at(0.0, 15.0), false),
  )
  equator = Arc(at(0.0, 0.0), at(0.0, 10.0))
  for other in [Arc(from, to), Arc(to, from)] {
    expect equator.crosses(other) == is_crossed and other.crosses(equator) == is_crossed
  }
}

// A micrometer is 9e-12 degrees.
test "what's near an arc is within a micrometer, however short the arc is" {
  length = each(0.0, 2e-14, 1e-7, 10.0, 179.0)
  arc = Arc(at(0.0, 0.0), at(0.0, length))
  for longitude in [0.0, length / 2.0, length] {
    expect arc.is_near(at(4.5e-12, longitude).direction())
    expect not arc.is_near(at(9e-12, longitude).direction())
    expect not arc.is_near(-at(0.0, longitude).direction())
  }

  expect not arc.is_near(at(0.0, each(-9e-12, length + 9e-12)).direction())
}

test "an arc that stays two micrometers to one side of another can't meet it" {
  (equator, sign) = (Arc(at(0.0, 0.0), at(0.0, 10.0)), each(1.0, -1.0))
  expect not equator.may_meet(Arc(at(sign * 18e-12, 5.0), at(sign, 5.0)))
  expect equator.may_meet(Arc(at(sign * 4.5e-12, 5.0), at(sign, 5.0)))
}
