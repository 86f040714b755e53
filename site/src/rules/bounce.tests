import ./helpers { arch }
import ./rail { Rail }

const up = Vector { x: 0.0, y: -1.0 }
const down = Vector { x: 0.0, y: 1.0 }
const leftward = Vector { x: -1.0, y: 0.0 }

fn roll_to(rail: Rail, x: F64, y: F64, direction: Vector) -> F64? {
  contact = try Ray { origin: Vector { x, y }, direction }.contact_with(Arc(rail))
  contact.distance.round_to(6)
}

test "a ball meets either face of a straight rail 1.59 inches short of its center line" {
  straight = arch().with_bow(0)
  expect roll_to(straight, 24.0, 40.0, down) == 8.41
  expect roll_to(straight, 24.0, 70.0, up) == 18.41
  expect roll_to(straight, 24.0, 40.0, up) is none
}

test "a ball meets the inside and the outside of a bend, but not the rest of its circle" {
  expect roll_to(arch(), 24.0, 28.0, down) == 8.41
  expect roll_to(arch(), 24.0, 68.0, up) == 28.41
  expect roll_to(arch(), 24.0, 138.0, up) == 98.41
  expect roll_to(arch(), 24.0, 68.0, down) is none
  expect roll_to(arch(), 24.0, 28.0, up) is none
}

test "a ball meets a rail's end, or just gets by it" {
  expect roll_to(arch().with_bow(0), 58.0, 50.0, leftward) == 8.41
  expect roll_to(arch(), 49.5, 70.0, up) is not none
  expect roll_to(arch(), 49.6, 70.0, up) is none
}

test "a head-on hit comes straight back with the rebound that was entered" {
  bounce = Cushion(Materials { rebound: 60 }).bounce(down, up)
  expect bounce.direction == up and bounce.speed_kept.is_near(0.6, 1e-12)
}

test "with no friction, a slanting hit loses only speed that's into the rail" {
  bounce = Cushion(Materials { rebound: 75, curve_loss: 0 }).bounce(Vector { x: 0.6, y: 0.8 }, up)
  expect (bounce.direction * bounce.speed_kept - Vector { x: 0.6, y: -0.6 }).length() < 1e-12
}

test "a bounce always leaves the rail, and never adds speed" (materials: Materials, angle: u8) {
  direction = leftward.turned_right(-pi * F64(angle) / 255.0)
  bounce = Cushion(materials).bounce(direction, up)
  expect bounce.direction.dot(up) > 0.034 and bounce.direction.length().is_near(1.0, 1e-12)
  expect 0.0 < bounce.speed_kept <= 1.0
}
