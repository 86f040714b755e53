import ./lumber { BoardFeet, SpareInches, Supply, TrimInches }
import ./patterns { Pattern }

fn listed(pattern: Pattern, rail: Size, board_feet: BoardFeet, trim: TrimInches = 0) -> List<Text> {
  lumber = Lumber {}.with_supply(24, Supply { board_feet, trim_inches: trim })
  of_rail(0, pattern.layout(), rail, lumber).map(it => "{it.label()} {tape.in_feet(it.length)}")
}

test "a long rail is whole boards and then the rest, with the spare" {
  expect listed(:rainbow, 0, 12) == [`1A-1 12' 0"`, `1A-2 11' 7⅝"`]
  expect listed(:rainbow, 0, 8) == [`1A-1 8' 0"`, `1A-2 8' 0"`, `1A-3 7' 7⅝"`]
  expect listed(:rainbow, 1, 12) == [`1B 8' ⅝"`]
}

test "the spare never adds a piece" {
  expect listed(:rainbow, 1, 8) == [`1B 8' 0"`] and listed(:lane, 0, 18) == [`1A 18' 0"`]
}

test "a spliced rail's last piece is at least two feet, and the splice moves back for it" {
  expect listed(:horseshoe, 0, 12) == [`1A-1 10' 6"`, `1A-2 2' 0"`]
  expect splices(of_rail(0, Pattern.horseshoe.layout(), 0, Lumber {})) == [126 * 8]
}

test "a trim moves a splice, takes from the spare, or adds a splice" {
  expect listed(:rainbow, 0, 12, trim: 1) == [`1A-1 11' 10"`, `1A-2 11' 9⅝"`]
  expect listed(:rainbow, 0, 12, trim: 3) == [`1A-1 11' 6"`, `1A-2 10' 1⅝"`, `1A-3 2' 0"`]
  expect listed(:rainbow, 1, 8, trim: 1) == [`1B-1 6' ⅝"`, `1B-2 2' 0"`]
  expect listed(:rainbow, 0, 24, trim: 3) == [`1A 23' 6"`]
}

test "from trimmed four-foot boards, the piece before the last can be under two feet" {
  expect piece_lengths(37 * 8, 36 * 8, 0) == [13 * 8, 24 * 8]
  expect listed(:horseshoe, 0, 4, trim: 6)[2..] == [`1A-3 3' 0"`, `1A-4 1' 6"`, `1A-5 2' 0"`]
}

// Lays whole boards, adds what fits of the spare, and then makes the last piece up to two feet.
fn by_hand(length: Int, board: Int, spare: Int) -> List<Int> {
  var lengths = List<Int>(), left = length
  while left > board {
    lengths.push(board)
    left -= board
  }

  for _ in 0..spare {
    if left < board { left += 1 }
  }

  while not lengths.is_empty() and left < 24 * 8 {
    lengths[lengths.size - 1] -= 1
    left += 1
  }

  lengths + [left]
}

test "every length of rail is pieced as it would be by hand" {
  (board, spare) = (each(4, 5, 12, 24) * 96 - each(0, 1, 6) * 16, each(0, 2, 6) * 8)
  for length in 3 * 8..=43 * 96 {
    expect piece_lengths(length, board, spare).map(it => Int(it)) == by_hand(length, board, spare)
  }
}
