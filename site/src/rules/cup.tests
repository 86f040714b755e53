// This is 120 inches a second.
const firm: Strength = 12

fn arriving(speed: F64, off_center: F64 = 0.0) -> Crossing {
  slowing = Slowing { lost: 120.0 * 120.0 - speed * speed }
  Crossing { distance: 0.0, slowing, off_center, drag: 43.2 }
}

expect outcome([], firm) == :misses
expect outcome([arriving(10.0)], firm - 1) == :misses

test "a centered ball drops at up to 64 inches a second" {
  expect outcome([arriving(0.0)], firm) == :drops
  expect outcome([arriving(64.0)], firm) == :drops
  expect outcome([arriving(64.1)], firm) == :rolls_over
}

test "halfway to either edge, the limit is 48" {
  side = each(0.5, -0.5)
  expect outcome([arriving(48.0, off_center: side)], firm) == :drops
  expect outcome([arriving(48.1, off_center: side)], firm) == :rolls_over
}

test "near the edge, a ball drops unless it has the speed to get across" {
  // The limit there is 5. The chord is 4¼ × 0.28 inches, which takes √(1.19 × 43.2), or 7.17.
  expect outcome([arriving(7.1, off_center: 0.96)], firm) == :drops
  expect outcome([arriving(7.2, off_center: 0.96)], firm) == :rolls_over
}

test "a ball that rolls over can come back and drop" {
  expect outcome([arriving(90.0), arriving(30.0)], firm) == :drops
}
