import ./arc { Arc }
import ./helpers { arch, segment }
import ./plot { Spot }

test "a bent rail encloses a short chord, but not a long one, its string or its mirror image" {
  // Its top is at (34, 38), and its center at (34, 68).
  wood = Wood(arch(left: 10))
  expect wood.encloses(segment(34, 38, 42, 39))
  expect not wood.encloses(segment(34, 38, 45, 40))
  expect not wood.encloses(segment(10, 50, 58, 50))
  expect not wood.encloses(segment(34, 62, 42, 61))

  // Nor a tangent that leaves the wood, or the rest of its circle.
  expect not wood.encloses(segment(34, 38, 42, 38))
  expect not wood.encloses(segment(34, 98, 42, 97))
}

test "a straight rail encloses only its string" {
  wood = Wood(arch(left: 10).with_bow(0))
  expect wood.encloses(segment(10, 50, 58, 50))
  expect not wood.encloses(segment(10, 50, 59, 50))
  expect not wood.encloses(segment(10, 50, 58, each(49, 51)))
}

test "the ring is the circle that the ball bounces off" (start: Spot, end: Spot, bow: rail.Bow) {
  bent = Rail.between(start, end, bow) else return
  circle = Arc(bent).circle else return
  ring = try Wood(bent).ring
  expect (F64(ring.x) / 1024.0).is_near(circle.center.x, 0.003)
  expect (F64(ring.y) / 1024.0).is_near(circle.center.y, 0.003)
  expect (F64(ring.radius) / 1024.0).is_near(circle.radius, 0.001)
}
