// The parts of a layout that can be taken hold of, and what moving each one does.
import ./arc { Arc }
import ./layout { Layout, rail_letter }
import ./plot { Spot, quarters_per_inch }
import ./rail { Rail }
import ./vector { Vector, nearest_quarters }

// A stake that's dragged this close to another joins it, and a bow that's this slight goes
// straight.
const joining_distance = 4 * quarters_per_inch
const slightest_bow = quarters_per_inch

// `stake` has a position in `stakes`. `bend` and `board` have one in `Layout.rails`.
pub type Handle = tee | cup | stake(Int) | bend(Int) | board(Int)

// There's a stake wherever a rail ends. Rails that share one are joined, and move together.
pub fn stakes(layout: Layout) -> List<Spot> {
  var spots = List<Spot>()
  for rail in layout.rails {
    for spot in [rail.start, rail.end] {
      if not spots.has(spot) { spots.push(spot) }
    }
  }

  spots
}

// These are in the order that they're drawn in, so the later ones are on top.
pub fn knobs(layout: Layout) -> List<Handle> {
  bends = List.filled_by(layout.rails.size, i => Handle.bend(i))
  List.filled_by(stakes(layout).size, i => Handle.stake(i)) + bends + [Handle.tee, Handle.cup]
}

pub fn Handle.title(self) -> Text {
  match self {
    :tee => "Tee"
    :cup => "Cup"
    :stake(i) => "Stake {i + 1}"
    :bend(i) | :board(i) => "Rail {rail_letter(i)}"
  }
}

pub fn Handle.position(self, layout: Layout) -> Vector {
  match self {
    :tee => Vector.at(layout.tee)
    :cup => Vector.at(layout.cup)
    :stake(i) => Vector.at(stakes(layout)[i])
    :bend(i) | :board(i) => Arc(layout.rails[i]).point_at(0.5)
  }
}

// Returns none if the move would make a rail too short, or take it off the plot.
pub fn Handle.moved(self, layout: Layout, offset: Vector) -> Layout? {
  to = (@position(layout) + offset).nearest_spot()
  match self {
    :tee => Layout { ..layout, tee: to }
    :cup => Layout { ..layout, cup: to }
    :stake(i) => restaked(layout, [(stakes(layout)[i], to)])
    :bend(i) => bowed(layout, i, bow_after(layout.rails[i], offset))
    :board(i) => {
      Rail { start, end, .. } = layout.rails[i]
      restaked(layout, [(start, try shifted(start, offset)), (end, try shifted(end, offset))])
    }
  }
}

// A pointer isn't exact, so a drag keeps to whole inches, and is drawn to joints and straight
// lines.
pub fn Handle.dragged(self, layout: Layout, offset: Vector) -> Layout? {
  from = @position(layout)
  to = whole_inches(from + offset)
  match self {
    :tee | :cup => @moved(layout, to - from)
    :stake(i) => @moved(layout, (stake_to_join(layout, i, to.nearest_spot()) else to) - from)
    :bend(i) if bow_after(layout.rails[i], offset).abs() <= slightest_bow => bowed(layout, i, 0)
    :bend(_) => @moved(layout, offset)
    :board(_) => @moved(layout, whole_inches(offset))
  }
}

// Returns none if the rail would bulge off the plot.
pub fn bowed(layout: Layout, index: Int, bow: Int) -> Layout? {
  var rails = copy layout.rails
  rails[index] = rails[index].with_bow(bow)
  if Arc(rails[index]).is_on_plot() { Layout { ..layout, rails } } else { none }
}

fn bow_after(rail: Rail, offset: Vector) -> Int {
  rail.bow + nearest_quarters(offset.dot(Arc(rail).forward.left()))
}

fn stake_to_join(layout: Layout, held: Int, place: Spot) -> Vector? {
  var others = stakes(layout)
  _ = others.remove(held)
  nearest = try others.min_by(stake => stake.squared_distance(place))
  if nearest.squared_distance(place) > joining_distance * joining_distance { return none }
  Vector.at(nearest)
}

// Each move has where a stake is, and where it goes.
fn restaked(layout: Layout, moves: [(Spot, Spot)]) -> Layout? {
  places = Map.of(moves, move => move)
  var rails = List<Rail>()
  for rail in layout.rails {
    start = places.get(rail.start) else rail.start
    end = places.get(rail.end) else rail.end
    moved = try Rail.between(start, end, rail.bow)
    if moved != rail and not Arc(moved).is_on_plot() { return none }
    rails.push(moved)
  }

  Layout { ..layout, rails }
}

fn shifted(spot: Spot, offset: Vector) -> Spot? {
  x = try plot.Across.of(spot.x + nearest_quarters(offset.x))
  y = try plot.Down.of(spot.y + nearest_quarters(offset.y))
  Spot { x, y }
}

fn whole_inches(vector: Vector) -> Vector { Vector { x: vector.x.round(), y: vector.y.round() } }
