// One straight roll of a ball, and where it crosses the cup.
import ./bounce { Ray }
import ./cup { Crossing }
import ./fence { Point, Segment }
import ./green { Green }
import ./materials { cup_radius }
import ./speed { Distance, Slowing, Strength, is_slower_by }
import ./vector { Vector }

part proofs/leg

// `move` is `length` inches of the ray, in the fence's whole numbers. `slowing` is as of its start,
// and `banks` counts the rails that came before it.
pub type Leg {
  pub readonly ray: Ray,
  pub readonly length: Distance,
  pub readonly move: Segment,
  pub readonly slowing: Slowing,
  pub readonly banks: Int,
  pub readonly crossing: Crossing?,
}
  claim @move.from.is_at(@ray.origin) and @move.to.is_at(@ray.after(@length))
  claim if @crossing is some(crossing) { 0.0 <= crossing.distance <= @length }

pub fn Leg.new(
  green: Green,
  from: Point,
  ray: Ray,
  length: Distance,
  slowing: Slowing,
  banks: Int,
) -> Leg {
  proved require from.is_at(ray.origin)

  claim result.move.from == from and identical(result.ray, ray)
  claim identical(result.length, length) and identical(result.slowing, slowing)
  claim has_true_crossing(result, green.cup) and misses_no_crossing(result, green.cup)
  claim is_slowed_to_rim(result.crossing, slowing, green.drag)

  move = Segment { from, to: Point.nearest(ray.after(length)) }
  leg = Leg { ray, length, move, slowing, banks, crossing: cross_cup(green, ray, length, slowing) }
  proof crossing_is_true(leg, green.cup)
  proof no_crossing_is_missed(leg, green.cup)
  leg
}

// Where the ball is on the move that the fence checked, once it has rolled this many inches.
pub fn Leg.position_after(self, distance: F64) -> Vector {
  claim if not distance < 0.0 { is_on(result, @move) }

  (from, to) = (@move.from.position(), @move.to.position())
  if distance < @length { from.toward(to, distance / @length) } else { to }
}

pub spec fn is_on(ball: Vector, move: Segment) -> Bool {
  (from, to) = (move.from.position(), move.to.position())
  identical(ball, to) or any share: F64 {
    0.0 <= share <= 1.0 and identical(ball, from.toward(to, share))
  }
}

pub fn Leg.sinks(self, strength: Strength) -> Bool {
  @crossing is some(crossing) and crossing.catches(strength)
}

// These two allow a hundredth of an inch for rounding.
pub spec fn is_at_cup(ball: Vector, cup: Vector) -> Bool {
  ball.squared_distance(cup) <= (cup_radius + 0.01) * (cup_radius + 0.01)
}

spec fn is_past_rim(ball: Vector, cup: Vector) -> Bool {
  ball.squared_distance(cup) <= (cup_radius - 0.01) * (cup_radius - 0.01)
}

// A crossing is at a place where the move is at the cup, and is as far off center as the ray is.
pub spec fn has_true_crossing(leg: Leg, cup: Vector) -> Bool {
  opaque

  crossing = leg.crossing else return true
  abreast = leg.ray.after((cup - leg.ray.origin).dot(leg.ray.direction))
  miss = crossing.off_center * cup_radius
  is_at_cup(leg.position_after(crossing.distance), cup)
    and abreast.squared_distance(cup).is_near(miss * miss, 0.001)
}

// A move from outside the cup has had its crossing by the time that it's past the rim.
pub spec fn misses_no_crossing(leg: Leg, cup: Vector) -> Bool {
  opaque

  every distance: F64 {
    if comes_past_rim(leg, cup, distance) {
      leg.crossing is some(crossing) and crossing.distance <= distance
    }
  }
}

spec fn comes_past_rim(leg: Leg, cup: Vector, distance: F64) -> Bool {
  0.0 <= distance <= leg.length
    and not is_at_cup(leg.position_after(0.0), cup)
    and is_past_rim(leg.position_after(distance), cup)
}

// The speed that the cup judges is the leg's own, less what the carpet takes on the way there.
pub spec fn is_slowed_to_rim(found: Crossing?, start: Slowing, drag: F64) -> Bool {
  crossing = found else return true
  is_slower_by(crossing.slowing, start, crossing.distance * drag) and identical(crossing.drag, drag)
}

fn cross_cup(green: Green, ray: Ray, length: Distance, slowing: Slowing) -> Crossing? {
  claim is_entry(result, ray, length, green.cup) and is_slowed_to_rim(result, slowing, green.drag)

  rim = try ray.entry(green.cup, cup_radius)
  if rim.distance > length { return none }
  Crossing {
    distance: rim.distance,
    slowing: slowing.after_roll(rim.distance, green.drag),
    off_center: (green.cup - ray.origin).dot(ray.direction.left()) / cup_radius,
    drag: green.drag,
  }
}
