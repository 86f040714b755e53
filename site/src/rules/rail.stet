// A rail is one board, bent to part of a circle. It's described as a carpenter would lay it out: by
// its two ends, and by how far its middle stands from a string that's stretched between them.
import json { Json }
import ./plot { Spot, quarters_per_inch }

// A rail's ends are at least three inches apart.
const shortest_span = 3 * quarters_per_inch

// In quarter inches. A positive bow is to the left of someone who walks from the start to the end.
pub type Bow = Int where -plot.width <= it <= plot.width

// The tightest radius that a material can be bent to, in inches.
pub type BendLimit = Int where 1 <= it <= 600

pub data Rail { start: Spot, end: Spot, bow: Bow = 0 }
  where are_far_enough(start, end) and is_half_circle_at_most(start, end, bow)

pub Rail is Json

fn are_far_enough(start: Spot, end: Spot) -> Bool {
  start.squared_distance(end) >= shortest_span * shortest_span
}

// Past half a circle, a rail would overhang its string, and couldn't be laid out from it.
fn is_half_circle_at_most(start: Spot, end: Spot, bow: Bow) -> Bool {
  4 * bow * bow <= start.squared_distance(end)
}

// Returns a rail with as much of this bow as fits, or none if the ends are too close together.
pub fn Rail.between(start: Spot, end: Spot, bow: Int = 0) -> Rail? {
  if not are_far_enough(start, end) { return none }
  Rail { start, end }.with_bow(bow)
}

pub fn Rail.with_bow(self, bow: Int) -> Rail {
  deepest = @squared_span().isqrt() / 2
  Rail { ..self, bow: bow.clamp(-deepest, deepest) }
}

pub fn Rail.squared_span(self) -> Int { @start.squared_distance(@end) }

// The same board, described from its other end.
pub fn Rail.reversed(self) -> Rail { Rail { start: @end, end: @start, bow: -@bow } }

// Sums on a rail round differently from its two ends, so anything that decides a count uses this.
pub fn left_to_right(rail: Rail) -> Rail {
  claim result == rail or result == rail.reversed()

  if (rail.start.x, rail.start.y) < (rail.end.x, rail.end.y) { rail } else { rail.reversed() }
}

// Whether the rail lies on a circle whose radius is `top / bottom` quarter inches. By Pythagoras,
// radius² = (span / 2)² + (radius - bow)², which is multiplied out here to keep it whole.
spec fn has_radius(rail: Rail, top: Int, bottom: Int) -> Bool {
  (across, down) = (rail.end.x - rail.start.x, rail.end.y - rail.start.y)
  rest = top - rail.bow.abs() * bottom
  bottom > 0
    and 4 * top * top == (across * across + down * down) * bottom * bottom + 4 * rest * rest
}

// The radius is (span² + 4 bow²) / (8 bow). Comparing without dividing keeps this exact.
pub fn Rail.is_too_tight(self, limit: BendLimit) -> Bool {
  claim if @bow == 0 { not result }

  @squared_span() + 4 * @bow * @bow < 8 * @bow.abs() * limit * quarters_per_inch
}

pub proof fn too_tight_means_under_the_limit(rail: Rail, limit: BendLimit, top: Int, bottom: Int) {
  require has_radius(rail, top, bottom)

  claim rail.is_too_tight(limit) == (top < limit * quarters_per_inch * bottom)

  spec rise = 8 * rail.bow.abs()
  spec squares = rail.squared_span() + 4 * rail.bow * rail.bow

  // The squared radius cancels out of Pythagoras, which leaves radius = squares / rise.
  prove rise * top == squares * bottom
  equal_fractions_compare_alike(squares, rise, top, bottom, limit * quarters_per_inch)
}

proof fn equal_fractions_compare_alike(a: Int, b: Int, c: Int, d: Int, bound: Int) {
  require a > 0 and b >= 0 and d > 0 and b * c == a * d

  claim (a < b * bound) == (c < bound * d)
}

// Nobody is told that a stiffer board will make a bend that a suppler one won't.
pub proof fn stiffer_is_never_easier(rail: Rail, supple: BendLimit, stiff: BendLimit) {
  require supple <= stiff and rail.is_too_tight(supple)

  claim rail.is_too_tight(stiff)
}

// Whether `eased` is between the same stakes, and has all of the rail's bow that can be built.
pub spec fn keeps_what_it_can(eased: Rail, rail: Rail, limit: BendLimit) -> Bool {
  eased.start == rail.start
    and eased.end == rail.end
    and min(rail.bow, 0) <= eased.bow <= max(rail.bow, 0)
    and every other: Rail {
      if other.start == rail.start
          and other.end == rail.end
          and eased.bow.abs() < other.bow.abs() <= rail.bow.abs() {
        other.is_too_tight(limit)
      }
    }
}

// Flattens the rail just enough that it can be built.
pub fn Rail.eased(self, limit: BendLimit) -> Rail {
  claim not result.is_too_tight(limit)
  claim if not @is_too_tight(limit) { result == self }
  claim keeps_what_it_can(result, self, limit)

  var rail = self
  while rail.is_too_tight(limit) { rail = Rail { ..rail, bow: rail.bow - rail.bow.sign() } }

  rail
}
