import math { pi }
import ./helpers { arch }
import ./plot { Spot }

fn is_at(point: Vector, x: F64, y: F64) -> Bool { (point - Vector { x, y }).length() < 1e-6 }

test "a bowed rail has the radius, length and offsets that a triangle gives" {
  arc = Arc(arch())
  circle = try arc.circle
  expect circle.radius == 30.0 and is_at(circle.center, 24.0, 68.0)
  expect is_at(arc.point_at(0.5), 24.0, 38.0)
  expect arc.length().is_near(55.6377, 1e-4)  // 60 × asin(0.8)
  expect arc.offset_at(0.0) == 0.0 and arc.offset_at(6.0) == 6.0 and arc.offset_at(24.0) == 12.0
}

expect Arc(arch().with_bow(0)).length() == 48.0
expect Arc(arch().with_bow(-96)).length().is_near(24.0 * pi, 1e-9)
expect is_at(Arc(arch().with_bow(-96)).point_at(0.5), 24.0, 74.0)

test "an arc runs from its rail's start to its end" (start: Spot, end: Spot, bow: rail.Bow) {
  arc = Arc(Rail.between(start, end, bow) else return)
  expect is_at(arc.point_at(0.0), inches(start.x), inches(start.y))
  expect is_at(arc.point_at(1.0), inches(end.x), inches(end.y))
}

test "the distance is that of the nearest point" (
  start: Spot,
  end: Spot,
  bow: rail.Bow,
  spot: Spot,
) {
  arc = Arc(Rail.between(start, end, bow) else return)
  point = Vector.at(spot)
  nearest = try List.filled_by(1001, i => (arc.point_at(F64(i) / 1000.0) - point).length()).min()
  expect nearest - arc.length() / 2000.0 - 1e-6 <= arc.distance_to(point) <= nearest + 1e-6
  expect arc.distance_to(arc.nearest_to(point)) < 1e-6
  expect (arc.nearest_to(point) - point).length().is_near(arc.distance_to(point), 1e-6)
}

// All of a bent rail is as near to its center, so an end will do.
expect is_at(Arc(arch()).nearest_to(Vector { x: 24.0, y: 68.0 }), 48.0, 50.0)
