// The angles that describe a borehole and the structures in its core. Each is a whole number of
// hundredths of a degree, so its range is exact.

pub type Degrees = Decimal(2)

// The borehole's compass direction, clockwise from north.
pub type Trend = Degrees where 0 <= it < 360

// The borehole's angle below the horizontal. It's negative in a hole that's drilled upward.
pub type Plunge = Degrees where -90 <= it <= 90

// The angle between a structure and the core's axis. At 90, the structure cuts straight across.
pub type Alpha = Degrees where 0 <= it <= 90

// The angle around the core, clockwise looking down the hole, from the bottom-of-hole line to the
// structure's farthest point down the hole.
pub type Beta = Degrees where 0 <= it < 360

// The compass direction of a level line in the plane. Facing that way, the plane dips to the right.
pub type Strike = Degrees where 0 <= it < 360

// The plane's angle below the horizontal.
pub type Dip = Degrees where 0 <= it <= 90

pub data Orientation { strike: Strike, dip: Dip }

// Returns the strike that points the same way as `bearing`.
pub fn to_strike(bearing: Degrees) -> Strike {
  claim never panics
  claim (bearing.units - result.units) % 36_000 == 0

  Degrees.units(bearing.units.floor_mod(36_000))
}

expect to_strike(359.99) == 359.99 and to_strike(360) == 0 and to_strike(725.5) == 5.5
expect to_strike(-0.01) == 359.99 and to_strike(-360) == 0
