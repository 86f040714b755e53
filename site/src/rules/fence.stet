// This is what keeps a ball from passing through a rail. Bounces are worked out with floats, which
// round. So each rail also has a fence down its middle, in whole numbers, and the ball only makes a
// move once it's been shown exactly to be clear of every fence.
import ./arc { Arc }
import ./plot { Spot }
import ./rail { Rail }
import ./vector { Vector }
import ./wood { Wood }

pub const ticks_per_quarter = 256
const ticks_per_inch = F64(ticks_per_quarter * plot.quarters_per_inch)

// A fence strays at most this many inches from its rail's center line, so it's inside the wood.
const greatest_stray = 0.25

// This reaches far past the plot on every side.
type Ticks = Int where -1_000_000 <= it <= 1_000_000

pub data Point { x: Ticks, y: Ticks }
pub data Segment { from: Point, to: Point }

pub fn Point.at(spot: Spot) -> Point {
  Point { x: spot.x * ticks_per_quarter, y: spot.y * ticks_per_quarter }
}

pub fn Point.nearest(position: Vector) -> Point {
  claim if position.x.abs() <= 1e6 and position.y.abs() <= 1e6 { result.is_at(position) }

  scaled = position * ticks_per_inch
  Point { x: Int(scaled.x.round()), y: Int(scaled.y.round()) }
}

pub fn Point.position(self) -> Vector { Vector { x: F64(@x), y: F64(@y) } / ticks_per_inch }

// This allows half a tick for rounding.
pub fn Point.is_at(self, position: Vector) -> Bool {
  @position().x.is_near(position.x, 0.0005) and @position().y.is_near(position.y, 0.0005)
}

// Whether the point that's i / n of the way along `a` is also j / n of the way along `b`.
spec fn meet_at(a: Segment, b: Segment, i: Int, j: Int, n: Int) -> Bool {
  n > 0
    and 0 <= i <= n
    and 0 <= j <= n
    and a.from.x * (n - i) + a.to.x * i == b.from.x * (n - j) + b.to.x * j
    and a.from.y * (n - i) + a.to.y * i == b.from.y * (n - j) + b.to.y * j
}

// This is positive on one side of the segment's line, negative on the other, and zero on it.
fn Segment.side_of(self, point: Point) -> Int {
  (@to.x - @from.x) * (point.y - @from.y) - (@to.y - @from.y) * (point.x - @from.x)
}

fn Segment.has_to_one_side(self, other: Segment) -> Bool {
  (first, second) = (@side_of(other.from), @side_of(other.to))
  (first > 0 and second > 0) or (first < 0 and second < 0)
}

pub fn are_apart(a: Segment, b: Segment) -> Bool {
  Bounds.around(a).is_apart_from(Bounds.around(b)) or a.has_to_one_side(b) or b.has_to_one_side(a)
}

pub proof fn segments_that_are_apart_never_meet(a: Segment, b: Segment, i: Int, j: Int, n: Int) {
  require are_apart(a, b)

  claim not meet_at(a, b, i, j, n)

  if meet_at(a, b, i, j, n) {
    bounds_overlap(a, b, i, j, n)
    straddles(a, b, i, j, n)
    straddles(b, a, j, i, n)
  }
}

proof fn bounds_overlap(a: Segment, b: Segment, i: Int, j: Int, n: Int) {
  require meet_at(a, b, i, j, n)

  claim not Bounds.around(a).is_apart_from(Bounds.around(b))

  mean_is_between(a.from.x, a.to.x, i, n)
  mean_is_between(a.from.y, a.to.y, i, n)
  mean_is_between(b.from.x, b.to.x, j, n)
  mean_is_between(b.from.y, b.to.y, j, n)
}

// The meeting point is on a's line, so a weighted mean of the sides of b's ends is zero.
proof fn straddles(a: Segment, b: Segment, i: Int, j: Int, n: Int) {
  require meet_at(a, b, i, j, n)

  claim not a.has_to_one_side(b)

  prove a.side_of(b.from) * (n - j) + a.side_of(b.to) * j == 0
}

proof fn mean_is_between(first: Int, second: Int, i: Int, n: Int) {
  require 0 <= i <= n

  claim min(first, second) * n <= first * (n - i) + second * i <= max(first, second) * n
}

data Bounds { left: Ticks, right: Ticks, top: Ticks, bottom: Ticks }

fn Bounds.around(segment: Segment) -> Bounds {
  Segment { from, to } = segment
  Bounds {
    left: min(from.x, to.x),
    right: max(from.x, to.x),
    top: min(from.y, to.y),
    bottom: max(from.y, to.y),
  }
}

fn Bounds.is_apart_from(self, other: Bounds) -> Bool {
  @right < other.left or other.right < @left or @bottom < other.top or other.bottom < @top
}

fn Bounds.has(self, point: Point) -> Bool {
  @left <= point.x <= @right and @top <= point.y <= @bottom
}

fn Bounds.include(edit self, point: Point) {
  (@left, @right) = (min(@left, point.x), max(@right, point.x))
  (@top, @bottom) = (min(@top, point.y), max(@bottom, point.y))
}

// An unbroken chain of segments, each from one point to the next.
pub type Fence { pub readonly points: List<Point>, bounds: Bounds }
  claim every point in @points { @bounds.has(point) }

pub fn Fence.new(rail: Rail) -> Fence {
  claim result.points.first() == Point.at(rail.start) and result.points.last() == Point.at(rail.end)

  // It's inside the rail all the way, so nothing can get through the wood without meeting it.
  claim every i in 1..result.points.size {
    Wood(rail).has_all_of(Segment { from: result.points[i - 1], to: result.points[i] })
  }

  (fence, wood) = (lay_out(rail), Wood(rail))
  for i in 1..fence.points.size {
    piece = Segment { from: fence.points[i - 1], to: fence.points[i] }
    if not wood.encloses(piece) { panic("a fence has strayed from its rail") }
  }

  fence
}

fn lay_out(rail: Rail) -> Fence {
  claim result.points.first() == Point.at(rail.start) and result.points.last() == Point.at(rail.end)

  arc = Arc(rail)
  count = segment_count(arc)
  (start, end) = (Point.at(rail.start), Point.at(rail.end))
  var points: List<Point> = [start], bounds = Bounds.around(Segment { from: start, to: end })
  for i in 1..count {
    point = Point.nearest(arc.point_at(F64(i) / F64(count)))
    points.push(point)
    bounds.include(point)
  }

  points.push(end)
  Fence { points, bounds }
}

// A chord of length c strays from its circle by less than c² / (8 × radius), with c along the arc.
fn segment_count(arc: Arc) -> Int {
  circle = arc.circle else return 1
  Int((arc.length() / (8.0 * circle.radius * greatest_stray).sqrt()).ceil())
}

pub spec fn stays_clear(move: Segment, fence: Fence) -> Bool {
  every i in 1..fence.points.size {
    are_apart(move, Segment { from: fence.points[i - 1], to: fence.points[i] })
  }
}

pub fn Fence.allows(self, move: Segment) -> Bool {
  claim result == stays_clear(move, self)

  if Bounds.around(move).is_apart_from(@bounds) { return true }
  for i in 1..@points.size {
    if not are_apart(move, Segment { from: @points[i - 1], to: @points[i] }) { return false }
  }

  true
}
