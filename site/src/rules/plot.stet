// The plot is the ground that one hole is built on, 24 feet by 12. Everything that a volunteer sets
// is a whole number of quarter inches, so a layout is saved and compared without any rounding.
import json { Json }

pub const quarters_per_inch = 4
pub const width_inches = 24 * 12
pub const depth_inches = 12 * 12
pub const width = width_inches * quarters_per_inch
pub const depth = depth_inches * quarters_per_inch

pub type Across = Int where 0 <= it <= width
pub type Down = Int where 0 <= it <= depth

// A place on the plot, in quarter inches from the plan's top left corner.
pub data Spot { x: Across, y: Down }
pub Spot is Json

// Returns the spot on the plot that's nearest to a place that may be off it.
pub fn Spot.nearest(x: Int, y: Int) -> Spot { Spot { x: x.clamp(0, width), y: y.clamp(0, depth) } }

pub fn Spot.at_inches(x: Int, y: Int) -> Spot {
  Spot { x: x * quarters_per_inch, y: y * quarters_per_inch }
}

pub fn Spot.squared_distance(self, other: Spot) -> Int {
  (other.x - @x) * (other.x - @x) + (other.y - @y) * (other.y - @y)
}
