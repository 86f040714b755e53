// How a rail is made up from boards that may be shorter than it. Lengths are in eighths of an inch.
import ./arc { Arc }
import ./layout { Layout, rail_letter }
import ./lumber { Lumber }
import ./rail { Rail }
import ./tape { eighths_per_foot }

// A shorter piece than this is too little to splice on.
const shortest_splice = 2 * eighths_per_foot

// `hole` and `rail` are positions. `part` counts from 1, and a rail that's in one piece has none.
pub data Piece { hole: Size, rail: Size, part: Int?, length: Size }

// Such as 1B, or 1A-2.
pub fn Piece.label(self) -> Text {
  whole = "{@hole + 1}{rail_letter(@rail)}"
  if @part is some(part) { "{whole}-{part}" } else { whole }
}

// The length that's shown for a rail, and that its pieces have to cover.
pub fn cut_length(rail: Rail) -> Size { tape.nearest_eighths(Arc(rail).length()) }

// The lengths of a rail's pieces, from its first stake. `board` is what's left between the trims,
// which is three feet at the least.
fn piece_lengths(length: Size, board: Int, spare: Int) -> List<Size> {
  require length > 0 and 3 * eighths_per_foot <= board <= 24 * eighths_per_foot and spare >= 0

  // The rail is never short, and no piece is longer than a board.
  claim result.sum() >= length and every piece in result { 0 < piece <= board }

  // No fewer would cover it, and they have all of the spare that fits.
  claim (result.size - 1) * board < length
  claim result.sum() == min(length + spare, result.size * board)

  // Only the last two can be part boards, and both are only if the last would be under two feet.
  claim every i in 0..result.size - 2 { result[i] == board }
  claim if result.size > 1 {
    result[result.size - 1] >= 2 * 12 * 8
      and (result[result.size - 2] == board or result[result.size - 1] == 2 * 12 * 8)
  }

  // Giving up the difference never leaves a scrap. It leaves two feet, unless a board is under
  // four.
  claim if result.size > 1 {
    every piece in result {
      piece > 12 * 8 and (piece >= 2 * 12 * 8 or board < 4 * 12 * 8)
    }
  }

  whole_boards = (length - 1) / board
  last = min(length - whole_boards * board + spare, board)
  if whole_boards == 0 { return [last] }
  shortfall = max(shortest_splice - last, 0)
  List.filled(whole_boards - 1, Size(board)) + [Size(board - shortfall), Size(last + shortfall)]
}

// The pieces of one rail of the hole that's at position `hole`, from its first stake.
pub fn of_rail(hole: Size, layout: Layout, rail: Size, lumber: Lumber) -> List<Piece> {
  require rail < layout.rails.size

  spec length = cut_length(layout.rails[rail])
  spec supply = lumber.supply(layout.materials.bend_limit)
  spec longest = 96 * supply.board_feet - 2 * 8 * supply.trim_inches
  claim result.map(piece => piece.length) == piece_lengths(length, longest, 8 * lumber.spare_inches)
  claim result.sum(piece => piece.length) >= length and not result.is_empty()
  claim every piece in result { result.count_of(piece) == 1 }
  claim every i, piece in result {
    piece.hole == hole
      and piece.rail == rail
      and piece.part == (if result.size == 1 { none } else { some(i + 1) })
      and 0 < piece.length <= longest
  }

  board = lumber.supply(layout.materials.bend_limit).trimmed_length()
  lengths = piece_lengths(cut_length(layout.rails[rail]), board, lumber.spare())
  List.filled_by(lengths.size, i => {
    Piece { hole, rail, part: if lengths.size > 1 { i + 1 } else { none }, length: lengths[i] }
  })
}

// How far each splice is along the rail from its first stake.
pub fn splices(pieces: [Piece]) -> List<Int> {
  require not pieces.is_empty()

  List.filled_by(pieces.size - 1, i => pieces[..i + 1].sum(piece => piece.length))
}
