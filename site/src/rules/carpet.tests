import ./green { Aim, Green, aim_count }
import ./helpers { Clutter, board, ten_footer }
import ./plot { Spot }
import ./rail { Rail }
import ./route { Route }

// A box from (40, 60) to (200, 90), whose left side stops this many inches short of the top.
fn boxed(gap: Int) -> Carpet {
  sides = [
    board(40, 60, 200, 60),
    board(200, 60, 200, 90),
    board(200, 90, 40, 90),
    board(40, 90, 40, 60 + gap),
  ]
  Carpet(ten_footer(sides))
}

test "the carpet fills a box, up to its rails" {
  expected = List.filled_by(29, i => Strip { y: 61 + i, left: 41, right: 199 })
  expect boxed(0).strips.sorted_by(strip => strip.y) == expected
}

test "it leaks through a gap that's wide enough for a ball" {
  expect boxed(3).is_enclosed()
  expect not boxed(4).is_enclosed()
}

// The same box, but its left side is two rails, which go from the corners to these posts.
fn gated(upper: Spot, lower: Spot) -> Layout {
  ten_footer([
    board(40, 60, 200, 60),
    board(200, 60, 200, 90),
    board(200, 90, 40, 90),
    Rail { start: Spot.at_inches(40, 60), end: upper },
    Rail { start: Spot.at_inches(40, 90), end: lower },
  ])
}

test "it leaks through a four-inch gap that putts get out by, though it's not on whole inches" {
  layout = gated(Spot { x: 160, y: 282 }, Spot { x: 160, y: 298 })
  green = try Green.of(layout)
  expect not aim_count.all_below(aim => Route(green, aim).ending is not :leaves_plot)
  expect not Carpet(layout).is_enclosed()
}

test "a tee that's on a rail isn't taken for a gap" {
  closed = gated(Spot.at_inches(40, 75), Spot.at_inches(40, 75))
  expect Carpet(Layout { ..closed, tee: Spot { x: 400, y: each(234..=246) } }).is_enclosed()
}

// A ball needs 3.18 inches between two center lines, which is 12.72 quarters.
test "it leaks between two posts just if a ball fits, wherever they stand" {
  set_time_limit(120s)
  upper = Spot { x: each(160..164), y: each(280..284) }
  for across in -12..=12 by 2 {
    for down in 8..=16 {
      layout = gated(upper, Spot { x: upper.x + across, y: upper.y + down })
      expect Carpet(layout).is_enclosed() == (F64(across).hypot(F64(down)) < 12.72)
    }
  }
}

test "it leaks between a post and the side of a bent rail just if a ball fits" (
  across: u8,
  down: u8,
  bow: u8,
) {
  roof = board(10, 60, 200, 60).with_bow(Int(bow) / 4)
  post = Spot { x: 120 + Int(across) % 80, y: 216 + Int(down) % 40 }
  side = Rail { start: Spot.at_inches(40, 90), end: post }
  layout = ten_footer([roof, board(200, 60, 200, 90), board(200, 90, 40, 90), side])

  is_under_roof = Vector.at(post).y > 60.0 - Arc(roof).offset_at(Vector.at(post).x - 10.0)
  fits = is_under_roof and Arc(roof).distance_to(Vector.at(post)) >= 3.18
  expect Carpet(layout).is_enclosed() == not fits
}

// This allows for the whole inch that the ball is nearest to, and those round it.
fn is_carpeted(carpet: Carpet, ball: Vector) -> Bool {
  carpet.strips.any(strip => {
    (F64(strip.y) - ball.y).abs() <= 1.5
      and F64(strip.left) - 1.5 <= ball.x <= F64(strip.right) + 1.5
  })
}

test "there's carpet wherever a putt goes among crowded rails" (clutter: Clutter, first: Aim) {
  green = Green.of(clutter.layout()) else return
  carpet = Carpet(clutter.layout())
  expect carpet.is_enclosed()
  for aim in first % 30..aim_count by 30 {
    expect Route(green, aim).legs.all(leg => is_carpeted(carpet, leg.ray.origin))
  }
}
