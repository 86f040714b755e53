// What to buy for the holes that are ticked.
import ./course { Hole }
import ./cutting { Board }
import ./lumber { Lumber, Supply, Usd }
import ./pieces { Piece }
import ./rail { BendLimit }

// The boards of one stock.
pub data Batch { stock: BendLimit, supply: Supply, boards: List<Board> }

pub fn Batch.cost(self) -> Usd { @supply.price * @boards.size }

pub fn total(batches: [Batch]) -> Usd { Usd.units(batches.sum(batch => batch.cost().units)) }

// Such as $1,239.80.
pub fn dollars(amount: Usd) -> Text {
  "${(amount.units / 100).with_commas()}.{(amount.units % 100).zero_pad(2)}"
}

// The stocks that these holes are of, whether or not they're ticked, tightest bend first.
pub fn stocks(holes: [Hole]) -> List<BendLimit> {
  claim every hole in holes { result.has(hole.layout.materials.bend_limit) }
  claim every i in 1..result.size { result[i - 1] < result[i] }

  var found = List<BendLimit>()
  for hole in holes {
    stock = hole.layout.materials.bend_limit
    if not found.has(stock) { found.push(stock) }
  }

  found.sorted()
}

fn pieces_in(stock: BendLimit, holes: [Hole], lumber: Lumber) -> List<Piece> {
  var found = List<Piece>()
  for i, hole in holes {
    if not hole.is_ticked or hole.layout.materials.bend_limit != stock { continue }
    for rail in 0..hole.layout.rails.size {
      found.append(pieces.of_rail(i, hole.layout, rail, lumber))
    }
  }

  found
}

// There's a batch for each stock that has any pieces, tightest bend first.
pub fn batches(holes: [Hole], lumber: Lumber) -> List<Batch> {
  var found = List<Batch>()
  for stock in stocks(holes) {
    supply = lumber.supply(stock)
    wanted = pieces_in(stock, holes, lumber)
    if wanted.is_empty() { continue }
    boards = cutting.plan(wanted, supply.board_length(), lumber.kerf_eighths)
    found.push(Batch { stock, supply, boards })
  }

  found
}
