// Finds the part of the plot that a ball can get to from the tee, to draw as carpet. If there's a
// gap in the rails, the carpet floods out through it, where it's hard to miss. No putt depends on
// this.
import ./arc { Arc }
import ./layout { Layout }
import ./materials { contact_distance }
import ./plot { quarters_per_inch }
import ./vector { Vector }

// The plot is sampled at every whole inch.
const columns = plot.width_inches + 1
const rows = plot.depth_inches + 1

type Cell = bare | blocked | carpeted

// A stretch of one row, in inches, with both ends included.
pub data Strip { y: Int, left: Int, right: Int }

pub data Carpet { strips: List<Strip> }

pub fn Carpet.new(layout: Layout) -> Carpet {
  // From there it could spread to both sides of the rail, which would look like a gap.
  if layout.obstruction() == :tee_on_rail { return Carpet { strips: [] } }

  var cells = List.filled(columns * rows, Cell.bare)
  arcs = layout.rails.map(rail => Arc(rail))
  for i, arc in arcs { block_rail(edit cells, arc, arcs[..i] + arcs[i + 1..]) }

  // A tee that's tight in a corner may have blocked cells on that side of it.
  (x, y) = (layout.tee.x / quarters_per_inch, layout.tee.y / quarters_per_inch)
  Carpet { strips: flood(edit cells, [(x, y), (x + 1, y), (x, y + 1), (x + 1, y + 1)]) }
}

pub fn Carpet.is_enclosed(self) -> Bool {
  @strips.all(strip => 0 < strip.y < rows - 1 and strip.left > 0 and strip.right < columns - 1)
}

// A rail blocks only the cells that its center line goes through, which no ball's center is ever
// in. The cells are too coarse to say whether a ball fits between two rails, so that's measured,
// and a line is drawn across wherever it doesn't.
fn block_rail(edit cells: List<Cell>, arc: Arc, others: [Arc]) {
  steps = Int(arc.length()) + 1
  for step in 0..=steps {
    point = arc.point_at(F64(step) / F64(steps))
    block(edit cells, point)
    for other in others {
      if other.distance_to(point) >= 2.0 * contact_distance { continue }
      facing = other.nearest_to(point)
      for share in [0.25, 0.5, 0.75, 1.0] { block(edit cells, point.toward(facing, share)) }
    }
  }
}

fn block(edit cells: List<Cell>, point: Vector) {
  (x, y) = (Int(point.x.round()), Int(point.y.round()))
  if is_bare(cells, x, y) { cells[y * columns + x] = :blocked }
}

fn is_bare(cells: [Cell], x: Int, y: Int) -> Bool {
  0 <= x < columns and 0 <= y < rows and cells[y * columns + x] is :bare
}

fn flood(edit cells: List<Cell>, take seeds: List<(Int, Int)>) -> List<Strip> {
  var strips = List<Strip>()
  while seeds.pop() is some((start, y)) {
    if not is_bare(cells, start, y) { continue }

    var left = start, right = start
    while is_bare(cells, left - 1, y) { left -= 1 }
    while is_bare(cells, right + 1, y) { right += 1 }
    strips.push(Strip { y, left, right })
    for x in left..=right {
      cells[y * columns + x] = :carpeted
      for next in [y - 1, y + 1] {
        begins_stretch = is_bare(cells, x, next) and (x == left or not is_bare(cells, x - 1, next))
        if begins_stretch { seeds.push((x, next)) }
      }
    }
  }

  strips
}
