import ./green { Green, aim_count }
import ./helpers { board, ten_footer }
import ./plot { Spot }
import ./rail { Rail }
import ./route { Route }

// A box from (40, 60) to (200, 90), whose left side stops this many inches short of the top.
fn boxed(gap: Int) -> Carpet {
  sides = [
    board(40, 60, 200, 60),
    board(200, 60, 200, 90),
    board(200, 90, 40, 90),
    board(40, 90, 40, 60 + gap),
  ]
  Carpet(ten_footer(sides))
}

test "the carpet fills a box, as far as a ball's center can go" {
  expected = List.filled_by(27, i => Strip { y: 62 + i, left: 42, right: 198 })
  expect boxed(0).strips.sorted_by(strip => strip.y) == expected
}

test "it leaks through a gap that's wide enough for a ball" {
  expect boxed(3).is_enclosed()
  expect not boxed(4).is_enclosed()
}

// The same box, but its left side is two rails, which go from the corners to these posts.
fn gated(upper: Spot, lower: Spot) -> Layout {
  ten_footer([
    board(40, 60, 200, 60),
    board(200, 60, 200, 90),
    board(200, 90, 40, 90),
    Rail { start: Spot.at_inches(40, 60), end: upper },
    Rail { start: Spot.at_inches(40, 90), end: lower },
  ])
}

test "it leaks through a four-inch gap that putts get out by, though it's not on whole inches" {
  layout = gated(Spot { x: 160, y: 282 }, Spot { x: 160, y: 298 })
  green = try Green.of(layout)
  expect not aim_count.all_below(aim => Route(green, aim).ending is not :leaves_plot)
  expect not Carpet(layout).is_enclosed()
}
