import ./course { Course }
import ./helpers { Tangle, read_tape }
import ./layout { Layout }
import ./lumber { BoardFeet }
import ./takeoff

fn counts(holes: [Hole], lumber: Lumber) -> List<Int> {
  batches(holes, lumber).map(batch => Int(batch.boards.size))
}

fn in_boards_of(board_feet: BoardFeet) -> Lumber {
  Lumber {}.with_supply(24, Supply { board_feet })
}

test "the sample course takes 24, 16, 13 or 11 boards, by their length" {
  (feet, count) = each((8, 24), (12, 16), (16, 13), (20, 11))
  expect counts(Course.sample().holes, in_boards_of(feet)) == [count]
}

test "stocks share no boards, and the tightest bend comes first" {
  var holes = Course.sample().holes
  holes[1].layout.materials.bend_limit = 12
  lumber = Lumber {}.with_supply(24, Supply { price: 14.99 })
  expect counts(holes, lumber) == [6, 10]
  order = batches(holes, lumber.with_supply(12, Supply { board_feet: 16, price: 21.5 }))
  expect order.map(batch => batch.cost()) == [107.5, 149.9] and total(order) == 257.4
}

test "a trim that leaves the shortest boards still gives every rail" {
  lumber = Lumber {}.with_supply(24, Supply { board_feet: 4, trim_inches: 6 })

  // Each long side is six whole pieces, and each short one is 3' 0" and 2' 2".
  expect counts([Hole(:lane)], lumber) == [16]
}

test "a hole that's unticked or has no rails takes no boards" {
  bare = Hole { name: "Bare", layout: Layout { ..Hole(:lane).layout, rails: [] } }
  expect counts([bare, Hole { ..Hole(:lane), is_ticked: false }], Lumber {}).is_empty()
}

expect dollars(0.0) == "$0.00" and dollars(0.05) == "$0.05" and dollars(15999.8) == "$15,999.80"

data Draft { tangle: Tangle, is_ticked: Bool, is_supple: Bool }

fn Draft.hole(self) -> Hole {
  var layout = @tangle.layout()
  layout.materials.bend_limit = if @is_supple { 12 } else { 24 }
  Hole { name: "Draft", layout, is_ticked: @is_ticked }
}

// Saws up every board. Returns the stock and the inches that each rail ends up with, by its label.
fn saw(order: [Batch], kerf: F64) -> Map<Text, (Int, F64)> {
  var rails = Map<Text, (Int, F64)>(), labels = Set<Text>()
  for batch in order {
    for board in batch.boards {
      var left = 12.0 * F64(batch.supply.board_feet)
      for _ in ["near end", "far end"] { left -= F64(batch.supply.trim_inches) }
      for piece in board.pieces {
        length = F64(piece.length) / 8.0
        expect length <= left and not labels.has(piece.label())
        left = max(left - length - kerf, 0.0)
        labels.add(piece.label())
        edit rail = rails.get_or_insert(piece.label().cut('-').0, (batch.stock, 0.0))
        expect rail.0 == batch.stock
        rail.1 += length
      }

      expect left == F64(board.offcut) / 8.0
    }
  }

  rails
}

test "a crew that follows the order has every ticked rail at its printed length, and no other" (
  drafts: List<Draft>,
  figures: Lumber,
  supple: Supply,
  stiff: Supply,
) {
  holes = drafts.map(draft => draft.hole())
  lumber = figures.with_supply(12, supple).with_supply(24, stiff)
  var rails = saw(batches(holes, lumber), F64(lumber.kerf_eighths) / 8.0)
  for i, hole in holes {
    if not hole.is_ticked { continue }
    for cut in takeoff.cut_list(hole.layout) {
      (stock, length) = try rails.swap_remove("{i + 1}{cut.rail}")
      expect stock == hole.layout.materials.bend_limit
      expect 0.0 <= length - try read_tape(cut.length) <= F64(lumber.spare_inches)
    }
  }

  expect rails.size == 0
}

test "the order of holes and rails, and their direction, change no count of boards" (
  drafts: List<Draft>,
  lumber: Lumber,
) {
  holes = drafts.map(draft => draft.hole())
  var turned = holes.reversed()
  for edit hole in turned {
    hole.layout.rails = hole.layout.rails.reversed().map(rail => rail.reversed())
  }

  expect counts(turned, lumber) == counts(holes, lumber)
}
