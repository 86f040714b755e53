import ./helpers { ten_footer }

// The cup is at (180, 72), and the ball rolls to the right.
fn crossing_from(x: F64, y: F64, length: F64) -> Crossing? {
  green = Green.of(ten_footer([])) else panic("the tee is clear")
  ray = Ray { origin: Vector { x, y }, direction: Vector { x: 1.0, y: 0.0 } }
  Leg(green, Point.nearest(ray.origin), ray, length, Slowing {}, 0).crossing
}

test "a line that's an inch off center meets the rim 1⅞ inches short of the middle" {
  // That's since 2⅛² = 1² + 1⅞².
  crossing = try crossing_from(170.0, 73.0, 8.125)
  expect crossing.distance == 8.125 and crossing.off_center == 1.0 / 2.125
}

test "a leg has no crossing if it ends short of the rim, goes by it or heads away" {
  expect crossing_from(170.0, 73.0, 8.12) is none
  expect crossing_from(170.0, 74.125, 20.0) is none
  expect crossing_from(183.0, 72.0, 20.0) is none
}
