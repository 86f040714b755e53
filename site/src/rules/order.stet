// What to buy for the holes that are ticked.
import ./course { Hole }
import ./cutting { Board, can_be_cut, times_cut }
import ./lumber { Lumber, Supply, Usd }
import ./pieces { Piece }
import ./rail { BendLimit }

// The boards of one stock.
pub data Batch { stock: BendLimit, supply: Supply, boards: List<Board> }

pub fn Batch.cost(self) -> Usd { @supply.price * @boards.size }

pub fn total(batches: [Batch]) -> Usd { Usd.units(batches.sum(batch => batch.cost().units)) }

// Such as $1,239.80.
pub fn dollars(amount: Usd) -> Text {
  "${(amount.units / 100).with_commas()}.{(amount.units % 100).zero_pad(2)}"
}

// The stocks that these holes are of, whether or not they're ticked, tightest bend first.
pub fn stocks(holes: [Hole]) -> List<BendLimit> {
  claim every hole in holes { result.has(hole.layout.materials.bend_limit) }
  claim every i in 1..result.size { result[i - 1] < result[i] }

  var found = List<BendLimit>()
  for hole in holes {
    invariant every i in 0..found.size {
      every j in 0..i { found[j] != found[i] }
    }

    stock = hole.layout.materials.bend_limit
    if not found.has(stock) { found.push(stock) }
  }

  found.sorted()
}

// Whether this is one of the pieces of a ticked hole's rail, and that hole is of this stock.
spec fn is_needed(piece: Piece, stock: BendLimit, holes: [Hole], lumber: Lumber) -> Bool {
  holes.get(piece.hole) is some(hole)
    and hole.is_ticked
    and hole.layout.materials.bend_limit == stock
    and piece.rail < hole.layout.rails.size
    and pieces.of_rail(piece.hole, hole.layout, piece.rail, lumber).has(piece)
}

fn pieces_in(stock: BendLimit, holes: [Hole], lumber: Lumber) -> List<Piece> {
  claim result.is_empty() == not holes.any(hole => {
    hole.is_ticked
      and hole.layout.materials.bend_limit == stock
      and not hole.layout.rails.is_empty()
  })

  claim every piece: Piece {
    result.count_of(piece) == if is_needed(piece, stock, holes, lumber) { 1 } else { 0 }
  }

  var found = List<Piece>()
  for i, hole in holes {
    invariant every piece: Piece {
      found.count_of(piece)
        == if piece.hole < i and is_needed(piece, stock, holes, lumber) { 1 } else { 0 }
    }

    if not hole.is_ticked or hole.layout.materials.bend_limit != stock { continue }
    for rail in 0..hole.layout.rails.size {
      invariant every piece: Piece {
        is_done = piece.hole < i or (piece.hole == i and piece.rail < rail)
        found.count_of(piece)
          == if is_done and is_needed(piece, stock, holes, lumber) { 1 } else { 0 }
      }

      found.append(pieces.of_rail(i, hole.layout, rail, lumber))
    }
  }

  found
}

// The pieces are marked out on the board as it's bought, from its near trim, with a kerf between
// each two. Lengths are in eighths of an inch.
spec fn is_clear_of_trims(board: Board, supply: Supply, kerf: Int) -> Bool {
  trim = 8 * supply.trim_inches
  every i, piece in board.pieces {
    start = trim + board.pieces[..i].sum(earlier => earlier.length + kerf)
    trim <= start and start + piece.length <= 96 * supply.board_feet - trim
  }
}

// There's a batch for each stock that has any pieces, tightest bend first.
pub fn batches(holes: [Hole], lumber: Lumber) -> List<Batch> {
  claim every i in 1..result.size { result[i - 1].stock < result[i].stock }
  claim every batch in result { batch.supply == lumber.supply(batch.stock) }

  // No ticked hole's stock is left out.
  claim every hole in holes {
    if hole.is_ticked and not hole.layout.rails.is_empty() {
      any batch in result { batch.stock == hole.layout.materials.bend_limit }
    }
  }

  // Each piece that's needed is cut once, from its own stock, and nothing else is cut.
  claim every batch in result {
    every piece: Piece {
      times_cut(batch.boards, piece)
        == if is_needed(piece, batch.stock, holes, lumber) { 1 } else { 0 }
    }
  }

  // No board is asked for more than it has, or is bought for nothing.
  claim every batch in result {
    every board in batch.boards {
      between_trims = 96 * batch.supply.board_feet - 2 * 8 * batch.supply.trim_inches
      can_be_cut(board, between_trims, lumber.kerf_eighths)
    }
  }

  // No piece has any of a trimmed end in it.
  claim every batch in result {
    every board in batch.boards { is_clear_of_trims(board, batch.supply, lumber.kerf_eighths) }
  }

  var found = List<Batch>()
  in_use = stocks(holes)
  for at, stock in in_use {
    invariant every hole in holes {
      if hole.is_ticked
          and not hole.layout.rails.is_empty()
          and in_use[..at].has(hole.layout.materials.bend_limit) {
        any batch in found { batch.stock == hole.layout.materials.bend_limit }
      }
    }

    supply = lumber.supply(stock)
    wanted = pieces_in(stock, holes, lumber)
    if wanted.is_empty() { continue }
    boards = cutting.plan(wanted, supply.trimmed_length(), lumber.kerf_eighths)
    found.push(Batch { stock, supply, boards })
  }

  found
}
