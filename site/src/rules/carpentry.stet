// Adding, splitting and removing rails.
import ./arc { Arc }
import ./carpet { Carpet }
import ./layout { Layout, max_rails }
import ./plot { Spot, depth_inches, quarters_per_inch, width_inches }
import ./rail { Rail }
import ./vector { Vector }

// A new rail reaches this many inches each way from its middle, and would like this much room.
const half_length = 12
const elbow_room = 20.0

// The new rail is the last, and is somewhere open. Returns none if there are no letters left.
pub fn with_new_rail(layout: Layout) -> Layout? {
  if layout.rails.size == max_rails { return none }
  (x, y) = open_place(layout)
  rail = Rail { start: Spot.at_inches(x, y - half_length), end: Spot.at_inches(x, y + half_length) }
  Layout { ..layout, rails: layout.rails + [rail] }
}

// This prefers a place that has room, then one on the carpet, and then one near the middle.
fn open_place(layout: Layout) -> (Int, Int) {
  carpet = Carpet(layout)
  var places = List<(Int, Int)>()
  for x in half_length..=width_inches - half_length by 6 {
    for y in half_length..=depth_inches - half_length by 6 { places.push((x, y)) }
  }

  best = places.max_by(((x, y)) => {
    is_carpeted = carpet.strips.any(strip => strip.y == y and strip.left <= x <= strip.right)
    from_middle = (x - width_inches / 2).abs() + (y - depth_inches / 2).abs()
    (Int(room_at(layout, Vector { x: F64(x), y: F64(y) })), is_carpeted, -from_middle)
  })

  best else panic("the plot is larger than a new rail")
}

fn room_at(layout: Layout, point: Vector) -> F64 {
  var room = elbow_room
  for spot in [layout.tee, layout.cup] { room = min(room, (Vector.at(spot) - point).length()) }
  for rail in layout.rails { room = min(room, Arc(rail).distance_to(point)) }
  room
}

// Cuts a rail into two that follow the same curve. Returns none if they'd be too short, or if there
// are no letters left.
pub fn with_rail_split(layout: Layout, index: Int) -> Layout? {
  if layout.rails.size == max_rails { return none }
  whole = layout.rails[index]
  arc = Arc(whole)
  middle = arc.point_at(0.5).nearest_spot()
  var rails = copy layout.rails
  rails[index] = try part_of(arc, whole.start, middle)
  rails.insert(index + 1, try part_of(arc, middle, whole.end))
  Layout { ..layout, rails }
}

// The bow is rounded down, so that a part is never tighter than the whole was.
fn part_of(arc: Arc, start: Spot, end: Spot) -> Rail? {
  circle = arc.circle else return Rail.between(start, end)
  half_span = (Vector.at(end) - Vector.at(start)).length() / 2.0
  bow = circle.radius - (circle.radius * circle.radius - half_span * half_span).sqrt()
  Rail.between(start, end, Int(bow.copysign(arc.bow) * F64(quarters_per_inch)))
}

pub fn without_rail(layout: Layout, index: Int) -> Layout {
  Layout { ..layout, rails: layout.rails[..index] + layout.rails[index + 1..] }
}
