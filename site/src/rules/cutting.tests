import random
import ./lumber { BoardFeet }

fn pieces_of(lengths: [Size]) -> List<Piece> {
  List.filled_by(lengths.size, i => Piece { hole: i, rail: 0, part: none, length: lengths[i] })
}

fn offcuts(lengths: [Size], kerf: KerfEighths) -> List<Int> {
  plan(pieces_of(lengths), 960, kerf).map(board => board.offcut)
}

expect offcuts([], 1).is_empty() and offcuts([960], 4) == [0]

test "a kerf is lost between pieces, but the last may end at the board's end" {
  expect offcuts([480, 480], 0) == [0] and offcuts([480, 480], 1) == [479, 479]
  expect offcuts([480, 479], 1) == [0] and offcuts([320, 318, 318], 2) == [0]
}

test "the offcut is what's left after one more kerf, or nothing" {
  expect offcuts([955], 4) == [1] and offcuts([956], 4) == [0] and offcuts([958], 4) == [0]
}

// A carpenter takes the longest piece first, and lays it along each board to see if there's room.
fn carpenters_count(lengths: [Size], length: Int, kerf: Int) -> Int {
  var boards = List<List<Size>>()
  for next in lengths.sorted().reversed() {
    var at = 0
    while at < boards.size and boards[at].sum() + kerf * boards[at].size + next > length { at += 1 }
    if at == boards.size { boards.push([]) }
    boards[at].push(next)
  }

  boards.size
}

test "a plan takes no more boards than a carpenter would, in whatever order the pieces come" (
  seed: u16,
  feet: BoardFeet,
  kerf: KerfEighths,
) {
  // These are near to whole feet, so that many fit exactly, or miss by a kerf.
  var dice = random.new(seed)
  var lengths = List<Size>()
  for _ in 0..dice.below(60) { lengths.push((1 + dice.below(feet)) * 96 - dice.below(4)) }

  count = plan(pieces_of(lengths), feet * 96, kerf).size
  expect count <= carpenters_count(lengths, feet * 96, kerf)
  dice.shuffle(edit lengths)
  expect plan(pieces_of(lengths), feet * 96, kerf).size == count
}
