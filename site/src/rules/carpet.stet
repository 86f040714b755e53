// Finds the part of the plot that a ball can get to from the tee, to draw as carpet. If there's a
// gap in the rails, the carpet floods out through it, where it's hard to miss. No putt depends on
// this.
import ./arc { Arc }
import ./layout { Layout }
import ./materials { contact_distance }
import ./plot { quarters_per_inch }
import ./vector { Vector }

// The plot is sampled at every whole inch.
const columns = plot.width_inches + 1
const rows = plot.depth_inches + 1

type Cell = bare | blocked | carpeted

// A stretch of one row, in inches, with both ends included.
pub data Strip { y: Int, left: Int, right: Int }

pub data Carpet { strips: List<Strip> }

pub fn Carpet.new(layout: Layout) -> Carpet {
  var cells = List.filled(columns * rows, Cell.bare)
  for rail in layout.rails { block(edit cells, Arc(rail)) }

  // A tee that's tight against a rail may have blocked cells on that side of it.
  (x, y) = (layout.tee.x / quarters_per_inch, layout.tee.y / quarters_per_inch)
  Carpet { strips: flood(edit cells, [(x, y), (x + 1, y), (x, y + 1), (x + 1, y + 1)]) }
}

pub fn Carpet.is_enclosed(self) -> Bool {
  @strips.all(strip => 0 < strip.y < rows - 1 and strip.left > 0 and strip.right < columns - 1)
}

fn block(edit cells: List<Cell>, arc: Arc) {
  steps = Int(arc.length()) + 1
  for step in 0..=steps {
    point = arc.point_at(F64(step) / F64(steps))
    (near_x, near_y) = (Int(point.x.round()), Int(point.y.round()))
    for y in max(near_y - 2, 0)..min(near_y + 3, rows) {
      for x in max(near_x - 2, 0)..min(near_x + 3, columns) {
        distance = (Vector { x: F64(x), y: F64(y) } - point).length()
        if distance < contact_distance { cells[y * columns + x] = :blocked }
      }
    }
  }
}

fn is_bare(cells: [Cell], x: Int, y: Int) -> Bool {
  0 <= x < columns and 0 <= y < rows and cells[y * columns + x] is :bare
}

fn flood(edit cells: List<Cell>, take seeds: List<(Int, Int)>) -> List<Strip> {
  var strips = List<Strip>()
  while seeds.pop() is some((start, y)) {
    if not is_bare(cells, start, y) { continue }

    var left = start, right = start
    while is_bare(cells, left - 1, y) { left -= 1 }
    while is_bare(cells, right + 1, y) { right += 1 }
    strips.push(Strip { y, left, right })
    for x in left..=right {
      cells[y * columns + x] = :carpeted
      for next in [y - 1, y + 1] {
        begins_stretch = is_bare(cells, x, next) and (x == left or not is_bare(cells, x - 1, next))
        if begins_stretch { seeds.push((x, next)) }
      }
    }
  }

  strips
}
