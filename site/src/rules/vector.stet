import ./plot { Spot }

// A position in inches, or a direction. As on the screen, y points down.
pub data Vector { x: F64, y: F64 }
pub Vector is vector

pub fn inches(quarters: Int) -> F64 { F64(quarters) / F64(plot.quarters_per_inch) }

pub fn nearest_quarters(length: F64) -> Int { Int((length * F64(plot.quarters_per_inch)).round()) }

pub fn Vector.at(spot: Spot) -> Vector { Vector { x: inches(spot.x), y: inches(spot.y) } }

pub fn Vector.nearest_spot(self) -> Spot {
  Spot.nearest(nearest_quarters(@x), nearest_quarters(@y))
}

// The proofs about rounding need some limit on a position, and this is far past any ball.
pub fn Vector.is_near_plot(self) -> Bool { @x.abs() <= 1000.0 and @y.abs() <= 1000.0 }

pub fn Vector.dot(self, other: Vector) -> F64 { @x * other.x + @y * other.y }

pub fn Vector.length(self) -> F64 { @dot(self).sqrt() }

pub fn Vector.squared_distance(self, other: Vector) -> F64 { (other - self).dot(other - self) }

// The point that's this share of the way to the other.
pub fn Vector.toward(self, other: Vector, share: F64) -> Vector { self + (other - self) * share }

pub fn Vector.is_unit(self) -> Bool {
  @x.abs() <= 1.1 and @y.abs() <= 1.1 and @dot(self).is_near(1.0, 1e-12)
}

pub fn Vector.unit(self) -> Vector { self / @length() }

// A quarter turn to the left, as seen from above.
pub fn Vector.left(self) -> Vector { Vector { x: @y, y: -@x } }

// The smaller turn that takes this direction to the other, in radians to the right.
pub fn Vector.angle_to(self, other: Vector) -> F64 { @dot(other.left()).atan2(@dot(other)) }

pub fn Vector.turned_right(self, radians: F64) -> Vector {
  self * radians.cos() - @left() * radians.sin()
}
