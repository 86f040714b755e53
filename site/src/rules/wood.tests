import ./arc { Arc }
import ./helpers { board }
import ./plot { Spot }

fn piece(x1: Int, y1: Int, x2: Int, y2: Int) -> Segment {
  Segment { from: Point.at(Spot.at_inches(x1, y1)), to: Point.at(Spot.at_inches(x2, y2)) }
}

test "a bent rail encloses a short chord, but not a long one, its string or its mirror image" {
  // This bows up the plan to (34, 38), round a center at (34, 68).
  wood = Wood(board(10, 50, 58, 50, bow: 12))
  expect wood.encloses(piece(34, 38, 42, 39))
  expect not wood.encloses(piece(34, 38, 45, 40))
  expect not wood.encloses(piece(10, 50, 58, 50))
  expect not wood.encloses(piece(34, 62, 42, 61))

  // Nor a tangent that leaves the wood, or the rest of its circle.
  expect not wood.encloses(piece(34, 38, 42, 38))
  expect not wood.encloses(piece(34, 98, 42, 97))
}

test "a straight rail encloses only its string" {
  wood = Wood(board(10, 50, 58, 50))
  expect wood.encloses(piece(10, 50, 58, 50))
  expect not wood.encloses(piece(10, 50, 59, 50))
  expect not wood.encloses(piece(10, 50, 58, each(49, 51)))
}

test "the ring is the circle that the ball bounces off" (start: Spot, end: Spot, bow: rail.Bow) {
  bent = Rail.between(start, end, bow) else return
  circle = Arc(bent).circle else return
  ring = try Wood(bent).ring
  expect (F64(ring.x) / 1024.0).is_near(circle.center.x, 0.003)
  expect (F64(ring.y) / 1024.0).is_near(circle.center.y, 0.003)
  expect (F64(ring.radius) / 1024.0).is_near(circle.radius, 0.001)
}
