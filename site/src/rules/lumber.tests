test "each stock keeps its own figures, and going back to the first ones is no change" {
  long = Supply { board_feet: 16, price: 21.5 }
  lumber = Lumber {}.with_supply(12, long)
  expect lumber.supply(12) == long and lumber.supply(24) == Supply { board_feet: 12, price: 0.0 }
  expect lumber.with_supply(12, Supply {}) == Lumber {}
}

test "a trim is kept even if the stock's other figures are the first ones" {
  lumber = Lumber {}.with_supply(12, Supply { trim_inches: 2 })
  expect lumber.supply(12).trimmed_length() == 140 * 8 and lumber.supply(24).trim() == 0
}
