import ./green { aim_count, straight_at_cup }
import ./helpers { Clutter, Tangle, board, ten_footer }
import ./layout { Layout }
import ./materials { Materials, contact_distance }
import ./plot { Spot }
import ./rail

fn ends_at(leg: Leg, x: F64, y: F64) -> Bool {
  (leg.move.to.position() - Vector { x, y }).length() < 0.002
}

test "the carpet stops a ball where its figure says" {
  // From 16 ft/s, that's 3 feet × (16 / 6)², or 256 inches.
  layout = Layout {
    ..ten_footer([]),
    tee: Spot.at_inches(10, 72),
    materials: Materials { carpet_roll: 3.0 },
  }

  route = Route(try Green.of(layout), straight_at_cup)
  expect route.ending == :stops and route.legs.size == 1 and ends_at(route.legs[0], 266.0, 72.0)
}

test "an aim to the right goes down the plan, and leaves it if there's no rail" {
  route = Route(try Green.of(ten_footer([])), straight_at_cup + 90 * 4)
  expect route.ending == :leaves_plot and ends_at(route.legs[0], 60.0, 150.0)
  expect route.crossings().is_empty()
}

test "a backboard sends a ball over the cup again, more slowly" {
  route = Route(try Green.of(ten_footer([board(200, 0, 200, 144)])), straight_at_cup)
  expect ends_at(route.legs[0], 198.41, 72.0) and route.legs[1].banks == 1

  // The carpet takes 43.2 an inch off 192², and the rail keeps 0.7² of what's left.
  speeds = route.crossings().map(crossing => crossing.slowing.squared_speed(hardest))
  expect speeds.size == 2
  expect speeds[0].is_near(36864.0 - 43.2 * 117.875, 1e-6)
  expect speeds[1].is_near((36864.0 - 43.2 * 138.41) * 0.49 - 43.2 * 16.285, 1e-6)
}

test "a ball rides round half a circle, and loses about what was entered at each quarter" {
  layout = Layout {
    rails: [board(100, 20, 100, 120, bow: 50)],
    tee: Spot { x: 40, y: 87 },
    cup: Spot { x: 200, y: 87 },
    materials: Materials { curve_loss: 20 },
  }

  last = try Route(try Green.of(layout), straight_at_cup).legs.last()
  expect last.banks == 1 and last.move.to.position().x < 0.0 and last.move.from.position().y > 118.0
  expect last.slowing.share_kept.sqrt().is_near(0.8 * 0.8, 0.03)
}

test "a ball that's still going round a ring after 1,000 bounces is given up on" {
  // The tee is against the top of the ring, and the aim is along it.
  layout = Layout {
    rails: [board(60, 66, 60, 78, bow: 6), board(60, 78, 60, 66, bow: 6)],
    tee: Spot { x: 240, y: 271 },
    cup: Spot { x: 720, y: 271 },
    materials: Materials { curve_loss: 0 },
  }

  route = Route(try Green.of(layout), straight_at_cup)
  expect route.ending is :too_many_legs and route.legs.size == 1000
}

// The proof keeps the ball's center off the middle of a rail. This asks more: that no part of the
// ball gets into the wood, and that the fence never has to step in.
fn keeps_out_of_the_wood(green: Green, aim: Aim) -> Bool {
  route = Route(green, aim)
  route.ending is not :stopped_by_fence(_) and route.legs.all(leg => {
    (from, to) = (leg.move.from.position(), leg.move.to.position())
    steps = Int(leg.length) + 1
    (steps + 1).all_below(i => {
      point = from + (to - from) * (F64(i) / F64(steps))
      green.walls.all(wall => wall.arc.distance_to(point) > contact_distance - 0.002)
    })
  })
}

test "a ball keeps out of the wood in any tangle of rails" (tangle: Tangle, aim: Aim) {
  expect keeps_out_of_the_wood(Green.of(tangle.layout()) else return, aim)
}

test "a ball keeps out of the wood among short, crowded rails" (clutter: Clutter, first: Aim) {
  green = Green.of(clutter.layout()) else return
  for aim in first % 30..aim_count by 30 { expect keeps_out_of_the_wood(green, aim) }
}

test "a ball keeps out of the wood in a thin wedge, a cusp, a tiny hook and a narrow gap" {
  rails: List<List<rail.Rail>> = [
    [board(40, 68, 160, 72), board(40, 76, 160, 72)],
    [board(70, 42, 100, 72, bow: -9), board(70, 102, 100, 72, bow: 9)],
    [board(66, 71, 66, 74, bow: 1), board(54, 70, 54, 74, bow: -2)],
    [board(70, 0, 70, 70), board(70, 73, 70, 144)],
  ]
  green = try Green.of(ten_footer(rails[each(0..4)]))
  for aim in 0..aim_count { expect keeps_out_of_the_wood(green, aim) }
}
