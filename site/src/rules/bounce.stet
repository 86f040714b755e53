// Where a rolling ball meets a rail, and how it comes off. A rail has two faces and rounded ends.
import math { pi }
import ./arc { Arc, Circle }
import ./materials { Materials, contact_distance }
import ./vector { Vector }

// A ball leaves a rail at no less than 2°, which this is the sine of. Otherwise one that rides
// round a curve would make ever smaller bounces, and never get to the end of them.
const least_lift = 0.0349

// Once a ball rolls along a rail without slipping, friction takes no more of its speed.
const least_slide = 5.0 / 7.0

// The center of a ball, and the direction that it's rolling in, whose length is 1.
pub data Ray { origin: Vector, direction: Vector }
  where origin.is_near_plot() and direction.is_unit()

pub fn Ray.after(self, distance: F64) -> Vector { @origin + @direction * distance }

// `normal` points from the rail to the ball.
pub data Contact { distance: F64, normal: Vector }

pub fn Ray.contact_with(self, arc: Arc) -> Contact? {
  claim if result is some(contact) { not contact.distance < 0.0 }

  face = if arc.circle is some(circle) {
    nearer(@outer_contact(arc, circle), @inner_contact(arc, circle))
  } else {
    @flat_contact(arc)
  }

  nearer(face, nearer(@entry(arc.start, contact_distance), @entry(arc.end, contact_distance)))
}

fn nearer(a: Contact?, b: Contact?) -> Contact? {
  first = a else return b
  second = b else return a
  if second.distance < first.distance { b } else { a }
}

// Where the ray enters a circle. Rounding may have left it a hair inside already, and then it
// enters at once.
pub fn Ray.entry(self, center: Vector, radius: F64) -> Contact? {
  to_center = center - @origin
  ahead = to_center.dot(@direction)
  aside = to_center.dot(@direction.left())
  if ahead <= 0.0 or aside.abs() >= radius { return none }

  distance = max(ahead - (radius * radius - aside * aside).sqrt(), 0.0)
  Contact { distance, normal: (@after(distance) - center).unit() }
}

fn Ray.flat_contact(self, arc: Arc) -> Contact? {
  height = (@origin - arc.start).dot(arc.forward.left())
  normal = arc.forward.left() * height.sign()
  closing = -@direction.dot(normal)
  if closing <= 0.0 { return none }

  distance = max((height.abs() - contact_distance) / closing, 0.0)
  if arc.is_beside(@after(distance)) { Contact { distance, normal } } else { none }
}

fn Ray.outer_contact(self, arc: Arc, circle: Circle) -> Contact? {
  if (@origin - circle.center).length() < circle.radius { return none }
  contact = try @entry(circle.center, circle.radius + contact_distance)
  if arc.is_beside(@after(contact.distance)) { contact } else { none }
}

fn Ray.inner_contact(self, arc: Arc, circle: Circle) -> Contact? {
  radius = circle.radius - contact_distance
  to_center = circle.center - @origin
  aside = to_center.dot(@direction.left())
  if aside.abs() >= radius { return none }

  exit = to_center.dot(@direction) + (radius * radius - aside * aside).sqrt()
  if exit < 0.0 and to_center.length() > circle.radius { return none }

  distance = max(exit, 0.0)
  point = @after(distance)
  if not arc.is_beside(point) { return none }
  Contact { distance, normal: (circle.center - point).unit() }
}

// `restitution` is the share of a ball's speed into a rail that it gets back, and `friction` is the
// usual coefficient.
pub type Cushion { restitution: F64, friction: F64 }

pub fn Cushion.new(materials: Materials) -> Cushion {
  // A ball that rides round an angle θ keeps e^(-friction × θ) of its speed.
  kept = 1.0 - F64(materials.curve_loss) / 100.0
  Cushion { restitution: F64(materials.rebound) / 100.0, friction: -kept.ln() / (pi / 2.0) }
}

pub data Bounce { direction: Vector, speed_kept: F64 }

// Neither part of the answer depends on how fast the ball is going.
pub fn Cushion.bounce(self, direction: Vector, normal: Vector) -> Bounce {
  claim not result.speed_kept > 1.0

  (into, along) = (max(-direction.dot(normal), 0.0), direction.dot(normal.left()))
  out = into * @restitution
  rubbed_off = @friction * (into + max(out, least_lift))
  slide = max(along.abs() - rubbed_off, along.abs() * least_slide)
  lift = max(out, slide * least_lift)
  Bounce {
    direction: (normal * lift + normal.left() * slide.copysign(along)).unit(),
    speed_kept: min((out * out + slide * slide).sqrt(), 1.0),
  }
}
