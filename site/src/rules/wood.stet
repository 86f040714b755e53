// The middle half of a rail's thickness, in the fence's whole numbers. A fence is laid out with
// sines and cosines, which the prover can't follow, so each piece of it is checked against this.
// It's worked out without Arc, so that a slip there can't move both.
import ./fence { Point, Segment, ticks_per_quarter }
import ./rail { Rail }

part proofs/wood

// That's ⅜ of an inch to each side of the center line, where the wood goes on to ¾.
const leeway = ticks_per_quarter * 3 / 2

// The flattest curve on the plot has a radius of 53 million ticks.
type Far = Int where -60_000_000 <= it <= 60_000_000

// The circle that a rail is bent round, to a tick or two.
data Ring { x: Far, y: Far, radius: Far } where radius > leeway

pub type Wood { string: Segment, bow: Int, ring: Ring? }

pub fn Wood.new(rail: Rail) -> Wood {
  string = Segment { from: Point.at(rail.start), to: Point.at(rail.end) }
  if rail.bow == 0 { return Wood { string, bow: 0, ring: none } }

  radius =
    (rail.squared_span() + 4 * rail.bow * rail.bow) * ticks_per_quarter / (8 * rail.bow.abs())
  setback = radius * rail.bow.sign() - rail.bow * ticks_per_quarter

  // The center may be most of a mile from the string, so the span is scaled up to keep its
  // fraction.
  scale = 65_536
  span = (rail.squared_span() * scale * scale).isqrt()
  x = (string.from.x + string.to.x) / 2 - setback * (rail.end.y - rail.start.y) * scale / span
  y = (string.from.y + string.to.y) / 2 + setback * (rail.end.x - rail.start.x) * scale / span
  Wood { string, bow: rail.bow, ring: Ring { x, y, radius } }
}

pub spec fn Wood.has_all_of(self, piece: Segment) -> Bool {
  opaque

  every n: Int {
    every i in 0..=n {
      @has_point(
        piece.from.x * (n - i) + piece.to.x * i,
        piece.from.y * (n - i) + piece.to.y * i,
        n,
      )
    }
  }
}

// Whether the point (x / n, y / n) is between the rail's ends, and on its string if it's straight.
// If it's bent, the point has to be on the side that it bows to, and near its circle.
spec fn Wood.has_point(self, x: Int, y: Int, n: Int) -> Bool {
  Segment { from, to } = @string
  along = (to.x - from.x) * (x - from.x * n) + (to.y - from.y) * (y - from.y * n)
  left = (to.y - from.y) * (x - from.x * n) - (to.x - from.x) * (y - from.y * n)
  0 <= along <= squares(to.x - from.x, to.y - from.y) * n
    and (left <= 0 or @bow > 0)
    and (left >= 0 or @bow < 0)
    and if @ring is some(ring) { ring.is_near(x, y, n) }
}

spec fn Ring.is_near(self, x: Int, y: Int, n: Int) -> Bool {
  (inner, outer) = (@radius - leeway, @radius + leeway)
  inner * inner * n * n <= squares(x - @x * n, y - @y * n) <= outer * outer * n * n
}

spec fn squares(a: Int, b: Int) -> Int { a * a + b * b }

pub fn Wood.encloses(self, piece: Segment) -> Bool {
  claim if result { @has_all_of(piece) }

  if not @is_beside_string(piece.from) or not @is_beside_string(piece.to) { return false }
  if @ring is some(ring) and not ring.is_followed_by(piece) { return false }

  proof ends_are_enough(self, piece)
  true
}

fn Wood.is_beside_string(self, point: Point) -> Bool {
  Segment { from, to } = @string
  along = (to.x - from.x) * (point.x - from.x) + (to.y - from.y) * (point.y - from.y)
  left = (to.y - from.y) * (point.x - from.x) - (to.x - from.x) * (point.y - from.y)
  0 <= along <= squared_length(@string) and (left <= 0 or @bow > 0) and (left >= 0 or @bow < 0)
}

// A chord sags toward the center, so its ends have to be further out the longer it is.
fn Ring.is_followed_by(self, piece: Segment) -> Bool {
  (inner, outer) = (@radius - leeway, @radius + leeway)
  (first, second) = (@squared_distance(piece.from), @squared_distance(piece.to))
  4 * min(first, second) - squared_length(piece) >= 4 * inner * inner
    and max(first, second) <= outer * outer
}

fn Ring.squared_distance(self, point: Point) -> Int {
  (point.x - @x) * (point.x - @x) + (point.y - @y) * (point.y - @y)
}

fn squared_length(segment: Segment) -> Int {
  (across, down) = (segment.to.x - segment.from.x, segment.to.y - segment.from.y)
  across * across + down * down
}
