import ./helpers { board, ten_footer }

// Two rails that meet at (100, 20), and a loose one.
fn corner() -> Layout {
  ten_footer([board(20, 20, 100, 20), board(100, 20, 100, 60, bow: 20), board(200, 20, 200, 60)])
}

fn by(x: F64, y: F64) -> Vector { Vector { x, y } }

expect stakes(corner()).size == 5 and knobs(corner()).size == 10

test "a stake takes both of its rails along, and a bow shrinks to fit" {
  moved = try Handle.stake(1).dragged(corner(), by(0.3, 9.8))
  expect moved.rails
    == [board(20, 20, 100, 30), board(100, 30, 100, 60, bow: 15), board(200, 20, 200, 60)]
}

test "a stake that's dropped within four inches of another joins it" {
  joined = try Handle.stake(4).dragged(corner(), by(-96.0, 0.0))
  expect joined.rails[2] == board(200, 20, 100, 60)
  expect stakes(try Handle.stake(4).dragged(corner(), by(-95.0, 0.0))).size == 5
}

test "a rail can't be squeezed to nothing, or pushed off the plot" {
  expect Handle.stake(3).dragged(corner(), by(0.0, 39.0)) is none
  expect Handle.board(0).dragged(corner(), by(-21.0, 0.0)) is none
  expect Handle.bend(0).dragged(corner(), by(0.0, -20.0)) is not none
  expect Handle.bend(0).dragged(corner(), by(0.0, -20.25)) is none
}

test "a bend follows the pointer across its string, and snaps straight" {
  expect (try Handle.bend(0).dragged(corner(), by(30.0, 6.25))).rails[0].bow == -25
  expect (try Handle.bend(1).dragged(corner(), by(-19.25, 0.0))).rails[1].bow == 0
  expect (try Handle.bend(1).moved(corner(), by(-19.25, 0.0))).rails[1].bow == 3
}

test "a whole rail slides, and stays joined to its neighbor" {
  moved = try Handle.board(1).dragged(corner(), by(10.0, 40.0))
  expect moved.rails[..2] == [board(20, 20, 110, 60), board(110, 60, 110, 100, bow: 20)]
}

expect Handle.cup.dragged(corner(), by(900.0, -900.0))?.cup == Spot.at_inches(288, 0)
