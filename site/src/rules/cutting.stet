// Which board each piece is cut from. Lengths are in eighths of an inch, and a board's is what's
// left once its ends are trimmed.
import ./lumber { KerfEighths }
import ./pieces { Piece }

// Its pieces are in the order that they're cut.
pub data Board { pieces: List<Piece>, offcut: Int }

// What's left of a board once these pieces are cut, each with a kerf after it.
spec fn left_after(pieces: [Piece], length: Int, kerf: Int) -> Int {
  length - pieces.sum(piece => piece.length + kerf)
}

// The last piece needs no kerf after it, since it may end at the board's end.
pub spec fn can_be_cut(board: Board, length: Int, kerf: Int) -> Bool {
  left = left_after(board.pieces, length, kerf)
  not board.pieces.is_empty() and left + kerf >= 0 and board.offcut == max(left, 0)
}

pub spec fn times_cut(boards: [Board], piece: Piece) -> Int {
  boards.sum(board => board.pieces.count_of(piece))
}

// Takes the longest piece first, and cuts each from the first board that has room. Only lengths
// decide that, so the number of boards doesn't depend on the order of the pieces.
pub fn plan(pieces: [Piece], length: Size, kerf: KerfEighths) -> List<Board> {
  require pieces.all(piece => 0 < piece.length <= length)

  claim every piece: Piece { times_cut(result, piece) == pieces.count_of(piece) }
  claim every board in result { can_be_cut(board, length, kerf) }

  var boards = List<Board>()
  longest_first = pieces.sorted_by(piece => -piece.length)
  for at, piece in longest_first {
    invariant every cut: Piece { times_cut(boards, cut) == longest_first[..at].count_of(cut) }

    if boards.find_where(board => piece.length <= board.offcut) is some(first) {
      boards[first].pieces.push(piece)
      boards[first].offcut = max(boards[first].offcut - piece.length - kerf, 0)
    } else {
      boards.push(Board { pieces: [piece], offcut: max(length - piece.length - kerf, 0) })
    }
  }

  boards
}
