import ./angles { Alpha, Beta }

fn strike_and_dip(trend: Trend, plunge: Plunge, alpha: Alpha, beta: Beta) -> Text {
  orientation = orient(trend, plunge, Structure { alpha, beta })
  "{orientation.strike}/{orientation.dip}"
}

test "a structure that cuts straight across the core faces up the hole, whatever its beta" {
  beta: Beta = each(0, 77.7, 359.99)
  expect strike_and_dip(90, 60, 90, beta) == "180.00/30.00"
  expect strike_and_dip(90, -60, 90, beta) == "0.00/30.00"
  expect strike_and_dip(89.99, -60, 90, beta) == "359.99/30.00"
}

test "in a vertical hole, the dip is 90 less alpha, and beta turns the strike clockwise" {
  expect strike_and_dip(0, 90, 30, 0) == "90.00/60.00"
  expect strike_and_dip(0, 90, 30, 90) == "180.00/60.00"
  expect strike_and_dip(0, 90, 30, 270) == "0.00/60.00"
}

test "in a level hole that runs north, beta goes from the bottom to the west, the top and the east" {
  expect strike_and_dip(0, 0, 45, 0) == "270.00/45.00"
  expect strike_and_dip(0, 0, 45, 90) == "135.00/90.00"
  expect strike_and_dip(0, 0, 45, 180) == "90.00/45.00"
  expect strike_and_dip(0, 0, 45, 270) == "45.00/90.00"
}

test "a level plane has a strike of 0" {
  expect strike_and_dip(123, 60, 60, 180) == "0.00/0.00"
  expect strike_and_dip(123, 90, 90, 45) == "0.00/0.00"
}

// ## Measuring the plane again, as a goniometer would

fn line(trend: Degrees, plunge: Degrees) -> Vector {
  Vector { north: cos(plunge) * cos(trend), east: cos(plunge) * sin(trend), down: sin(plunge) }
}

fn dot(a: Vector, b: Vector) -> F64 { a.north * b.north + a.east * b.east + a.down * b.down }

test "the plane that's worked out cuts the core at the measured angles" (
  trend: Trend,
  plunge: Plunge,
  structure: Structure,
) {
  Orientation { strike, dip } = orient(trend, plunge, structure)
  pole = line(strike - 90, 90 - dip)
  along = dot(pole, line(trend, plunge))
  to_bottom = dot(pole, line(trend, plunge + 90))
  to_left = dot(pole, line(trend - 90, 0))

  // The plane cuts the core in an ellipse, and both axes of that have to lie in the plane.
  Structure { alpha, beta } = structure
  to_farthest_point = cos(beta) * to_bottom + sin(beta) * to_left
  off_long_axis = cos(alpha) * along + sin(alpha) * to_farthest_point
  off_short_axis = cos(beta) * to_left - sin(beta) * to_bottom
  expect off_long_axis.hypot(off_short_axis) < sin(0.01)
}
