import ./helpers { board, ten_footer }

// A box from (40, 60) to (200, 90), whose left side stops this many inches short of the top.
fn boxed(gap: Int) -> Carpet {
  sides = [
    board(40, 60, 200, 60),
    board(200, 60, 200, 90),
    board(200, 90, 40, 90),
    board(40, 90, 40, 60 + gap),
  ]
  Carpet(ten_footer(sides))
}

test "the carpet fills a box, as far as a ball's center can go" {
  expected = List.filled_by(27, i => Strip { y: 62 + i, left: 42, right: 198 })
  expect boxed(0).strips.sorted_by(strip => strip.y) == expected
}

test "it leaks through a gap that's wide enough for a ball" {
  expect boxed(3).is_enclosed()
  expect not boxed(4).is_enclosed()
}
