import ./helpers { arch, segment }

test "a fence follows the bend, and not the string" {
  expect not Fence(arch(left: 10)).allows(segment(34, 30, 34, 40))
  expect Fence(arch(left: 10)).allows(segment(34, 40, 34, 60))
}

test "a move that only touches an end, or runs along the rail, is refused" {
  straight = Fence(arch(left: 10).with_bow(0))
  expect not straight.allows(segment(10, 0, 10, 99))
  expect not straight.allows(segment(0, 50, 20, 50))
  expect not straight.allows(segment(20, 50, 20, 50))
  expect straight.allows(segment(9, 0, 9, 99))
  expect straight.allows(segment(0, 50, 9, 50))
}

test "a fence is inside its rail's wood" (start: Spot, end: Spot, bow: rail.Bow) {
  board = Rail.between(start, end, bow) else return
  points = Fence(board).points.map(point => point.position())
  for i in 1..points.size {
    expect Arc(board).distance_to(points[i]) < 0.001
    expect Arc(board).distance_to((points[i - 1] + points[i]) / 2.0) < 0.251
  }
}

test "the shortest and longest rails pass the fence's own check, at every bow" {
  (x, y) = each((12, 0), (0, 13), (9, 8), (40, 31), (1152, 0), (1, 576), (1152, 576))
  straight = Rail { start: Spot { x: 0, y: 0 }, end: Spot { x, y } }
  deepest = straight.with_bow(plot.width).bow
  for bow in -deepest..=deepest {
    expect Fence(straight.with_bow(bow)).points.last() == Point.at(straight.end)
  }
}
