// Works out a structure's strike and dip from its alpha and beta angles and the borehole's
// direction.
import ./angles { Degrees, Dip, Orientation, Plunge, Trend }
import ./piece { Structure }

data Vector { north: F64, east: F64, down: F64 }

// A level plane has no strike, and is given 0. A vertical one has two, and is given the one that's
// under 180.
pub fn orient(trend: Trend, plunge: Plunge, structure: Structure) -> Orientation {
  pole = upward(pole_of(trend, plunge, structure))
  tilt = pole.north.hypot(pole.east).atan2(pole.down.abs())
  dip = Dip.of(to_degrees(tilt)) else panic("a tilt from two lengths is at most a right angle")
  if dip == 0 { return Orientation { strike: 0, dip } }

  // The upward pole leans the way that the plane dips.
  dip_direction = to_degrees(pole.east.atan2(pole.north))
  strike = angles.to_strike(dip_direction - 90)
  Orientation { strike: if dip == 90 and strike >= 180 { strike - 180 } else { strike }, dip }
}

// Returns a unit vector at right angles to the structure.
fn pole_of(trend: Trend, plunge: Plunge, structure: Structure) -> Vector {
  // The pole in the core's own frame, looking down the hole. It leans away from the structure's
  // farthest point, which is beta clockwise from the bottom, and so on the left at 90.
  along = sin(structure.alpha)
  to_bottom = -cos(structure.alpha) * cos(structure.beta)
  to_right = cos(structure.alpha) * sin(structure.beta)

  // Tilt that frame by the plunge, and then turn it to the trend.
  ahead = along * cos(plunge) - to_bottom * sin(plunge)
  Vector {
    north: ahead * cos(trend) - to_right * sin(trend),
    east: ahead * sin(trend) + to_right * cos(trend),
    down: along * sin(plunge) + to_bottom * cos(plunge),
  }
}

fn upward(pole: Vector) -> Vector {
  if pole.down <= 0.0 { return pole }
  Vector { north: -pole.north, east: -pole.east, down: -pole.down }
}

fn sin(angle: Degrees) -> F64 { F64(angle).to_radians().sin() }

fn cos(angle: Degrees) -> F64 { F64(angle).to_radians().cos() }

// Rounds to the nearest hundredth of a degree.
fn to_degrees(radians: F64) -> Degrees {
  Degrees.from_float(radians.to_degrees(), :half_even) else panic("an arctangent is finite")
}
