// A place on the pillow, or a step between two places. The y axis points downhill.
pub data Point { x: F64 = 0.0, y: F64 = 0.0 }
pub Point is vector

pub fn Point.new(x: F64, y: F64) -> Point { Point { x, y } }

// This is `identical` for the claims that are tested as a stored piece is read, which have to run.
pub fn Point.is_exactly(self, other: Point) -> Bool {
  claim result == identical(self, other)

  @x.bits() == other.x.bits() and @y.bits() == other.y.bits()
}

// Angles are in radians from straight downhill, and those to the right are positive.
pub fn Point.toward(angle: F64) -> Point { Point(angle.sin(), angle.cos()) }
pub fn Point.angle(self) -> F64 { @x.atan2(@y) }

pub fn Point.length(self) -> F64 { (@x * @x + @y * @y).sqrt() }
pub fn Point.distance_to(self, other: Point) -> F64 { (other - self).length() }

// The point that's this share of the way to `other`.
pub fn Point.blend(self, other: Point, share: F64) -> Point { self + (other - self) * share }

expect Point(1.0, 1.0).distance_to(Point(4.0, 5.0)) == 5.0
expect Point(0.0, 8.0).blend(Point(4.0, 0.0), 0.25) == Point(1.0, 6.0)
expect Point.toward(0.5).x > 0.0 and Point.toward(0.5).angle().is_near(0.5, 1e-9)
