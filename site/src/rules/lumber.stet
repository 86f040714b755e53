// The figures that the lumber is bought and cut by. Lengths are in eighths of an inch, as they're
// printed, so that nothing is rounded.
import json { Json }
import ./rail { BendLimit }
import ./tape { eighths_per_foot, eighths_per_inch }

pub type BoardFeet = Int where 4 <= it <= 24
pub type Usd = Decimal(2)
pub type Price = Usd where 0.0 <= it <= 999.99
pub type KerfEighths = Int where 0 <= it <= 4
pub type SpareInches = Int where 0 <= it <= 6
pub type TrimInches = Int where 0 <= it <= 6

// How one stock is sold, and how much is sawn off each end of its boards.
pub data Supply { board_feet: BoardFeet = 12, price: Price = 0.0, trim_inches: TrimInches = 0 }
pub Supply is Json

pub fn Supply.board_length(self) -> Int { @board_feet * eighths_per_foot }

pub fn Supply.trim(self) -> Int { @trim_inches * eighths_per_inch }

// What pieces can be cut from. A trim includes its own saw cut, so it costs no kerf.
pub fn Supply.trimmed_length(self) -> Int { @board_length() - 2 * @trim() }

// A stock is known by its tightest bend, and stays in `supplies` when no hole uses it.
pub data Lumber {
  supplies: Map<BendLimit, Supply> = Map(),
  kerf_eighths: KerfEighths = 1,
  spare_inches: SpareInches = 2,
}

pub Lumber is Json

pub fn Lumber.spare(self) -> Int { @spare_inches * eighths_per_inch }

pub fn Lumber.supply(self, stock: BendLimit) -> Supply { @supplies.get(stock) else Supply {} }

// The starting figures aren't kept, so that going back to them leaves no change to save.
pub fn Lumber.with_supply(self, stock: BendLimit, supply: Supply) -> Lumber {
  claim every other: BendLimit {
    result.supply(other) == if other == stock { supply } else { @supply(other) }
  }

  claim result.kerf_eighths == @kerf_eighths and result.spare_inches == @spare_inches

  var supplies = copy @supplies
  if supply == Supply {} { _ = supplies.swap_remove(stock) } else { supplies[stock] = supply }
  Lumber { ..self, supplies }
}
