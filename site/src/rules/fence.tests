const arch = Rail { start: Spot.at_inches(10, 50), end: Spot.at_inches(58, 50), bow: 48 }

fn move(x1: Int, y1: Int, x2: Int, y2: Int) -> Segment {
  Segment { from: Point.at(Spot.at_inches(x1, y1)), to: Point.at(Spot.at_inches(x2, y2)) }
}

test "a fence follows the bend, and not the string" {
  expect not Fence(arch).allows(move(34, 30, 34, 40))
  expect Fence(arch).allows(move(34, 40, 34, 60))
}

test "a move that only touches an end, or runs along the rail, is refused" {
  straight = Fence(arch.with_bow(0))
  expect not straight.allows(move(10, 0, 10, 99))
  expect not straight.allows(move(0, 50, 20, 50))
  expect not straight.allows(move(20, 50, 20, 50))
  expect straight.allows(move(9, 0, 9, 99))
  expect straight.allows(move(0, 50, 9, 50))
}

test "a fence is inside its rail's wood" (start: Spot, end: Spot, bow: rail.Bow) {
  board = Rail.between(start, end, bow) else return
  points = Fence(board).points.map(point => point.position())
  for i in 1..points.size {
    expect Arc(board).distance_to(points[i]) < 0.001
    expect Arc(board).distance_to((points[i - 1] + points[i]) / 2.0) < 0.251
  }
}

test "the shortest and longest rails pass the fence's own check, at every bow" {
  (x, y) = each((12, 0), (0, 13), (9, 8), (40, 31), (1152, 0), (1, 576), (1152, 576))
  straight = Rail { start: Spot { x: 0, y: 0 }, end: Spot { x, y } }
  deepest = straight.with_bow(plot.width).bow
  for bow in -deepest..=deepest {
    expect Fence(straight.with_bow(bow)).points.last() == Point.at(straight.end)
  }
}
