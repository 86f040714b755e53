// The shape of a rail's center line, in inches. The drawing, the ball and the build sheet all take
// it from here, so they can't disagree about where a rail is.
import math { pi, tau }
import ./plot { depth_inches, width_inches }
import ./rail { Rail }
import ./vector { Vector, inches }

// `outward` points from the center to the middle of the rail, which reaches `half_angle` radians to
// each side of that.
pub data Circle { center: Vector, radius: F64, outward: Vector, half_angle: F64 }

pub type Arc {
  pub readonly start: Vector,
  pub readonly end: Vector,
  pub readonly span: F64,
  pub readonly bow: F64,
  pub readonly forward: Vector,  // The direction of the string, from the start to the end.
  pub readonly circle: Circle?,  // A straight rail has none.
}

pub fn Arc.straight(start: Vector, end: Vector) -> Arc {
  span = (end - start).length()
  Arc { start, end, span, bow: 0.0, forward: (end - start) / span, circle: none }
}

pub fn Arc.new(rail: Rail) -> Arc {
  (start, end, bow) = (Vector.at(rail.start), Vector.at(rail.end), inches(rail.bow))
  straight = Arc.straight(start, end)
  if rail.bow == 0 { return straight }

  (span, forward) = (straight.span, straight.forward)
  radius = inches(rail.squared_span() + 4 * rail.bow * rail.bow) / F64(8 * rail.bow.abs())
  outward = forward.left() * bow.sign()
  center = (start + end) / 2.0 - outward * (radius - bow.abs())
  half_angle = (span / 2.0).atan2(radius - bow.abs())
  Arc { ..straight, bow, circle: Circle { center, radius, outward, half_angle } }
}

pub fn Arc.length(self) -> F64 {
  circle = @circle else return @span
  2.0 * circle.half_angle * circle.radius
}

// The point that's this share of the way along the rail, from 0 at the start to 1 at the end.
pub fn Arc.point_at(self, share: F64) -> Vector {
  circle = @circle else return @start + (@end - @start) * share
  angle = (2.0 * share - 1.0) * circle.half_angle * @bow.sign()
  circle.center + circle.outward.turned_right(angle) * circle.radius
}

// How far the rail stands from its string, at this many inches along the string.
pub fn Arc.offset_at(self, along: F64) -> F64 {
  circle = @circle else return 0.0
  from_middle = along - @span / 2.0
  height = max(circle.radius * circle.radius - from_middle * from_middle, 0.0).sqrt()
  height - (circle.radius - @bow.abs())
}

// Whether a point is beside the rail, and not past one of its ends.
pub fn Arc.is_beside(self, point: Vector) -> Bool {
  circle = @circle else return 0.0 <= (point - @start).dot(@forward) <= @span
  spoke = point - circle.center
  spoke.dot(circle.outward) * circle.radius >= spoke.length() * (circle.radius - @bow.abs())
}

pub fn Arc.distance_to(self, point: Vector) -> F64 {
  if not @is_beside(point) {
    return min((point - @start).length(), (point - @end).length())
  }

  circle = @circle else return (point - @start).dot(@forward.left()).abs()
  ((point - circle.center).length() - circle.radius).abs()
}

pub fn Arc.nearest_to(self, point: Vector) -> Vector {
  if not @is_beside(point) or @circle?.center == point {
    return if (point - @start).length() < (point - @end).length() { @start } else { @end }
  }

  circle = @circle else return @start + @forward * (point - @start).dot(@forward)
  circle.center + (point - circle.center).unit() * circle.radius
}

// How far `eye` turns to the right, in radians, to follow the rail from its start to a point on it.
pub fn Arc.sweep_to(self, point: Vector, eye: Vector) -> F64 {
  angle = (@start - eye).angle_to(point - eye)
  circle = @circle else return angle

  // From inside the circle it only turns the way that the rail does, by up to ¾ of a turn.
  is_inside = (eye - circle.center).length() < circle.radius
  if is_inside and angle * @bow.sign() < -pi / 4.0 { angle + tau * @bow.sign() } else { angle }
}

// A rail's ends are always on the plot, so only the four extremes of its circle can be off it.
// They may be off by `leeway` inches.
pub fn Arc.is_on_plot(self, leeway: F64 = 0.0) -> Bool {
  circle = @circle else return true
  [(1.0, 0.0), (-1.0, 0.0), (0.0, 1.0), (0.0, -1.0)].all(((x, y)) => {
    extreme = circle.center + Vector { x, y } * circle.radius
    (across, down) = (extreme.x.round_to(3), extreme.y.round_to(3))
    is_on = -leeway <= across <= F64(width_inches) + leeway
      and -leeway <= down <= F64(depth_inches) + leeway
    is_on or not @is_beside(extreme)
  })
}
