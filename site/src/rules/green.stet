// A layout that's ready to putt on, with all that can be worked out once for the whole fan.
import math { tau }
import ./arc { Arc }
import ./bounce { Contact, Cushion, Ray }
import ./fence { Fence, Segment, stays_clear }
import ./layout { Layout }
import ./plot { Spot }
import ./rail { Rail, left_to_right }
import ./speed { Drag }
import ./vector { Vector }

// The fan goes all the way round the tee, in quarters of a degree.
pub const aims_per_degree = 4
pub const aim_count = 360 * aims_per_degree

// Aims go from left to right, beginning with the one that's directly away from the cup.
pub type Aim = Int where 0 <= it < aim_count

pub const straight_at_cup: Aim = aim_count / 2

pub data Wall { arc: Arc, fence: Fence }

pub type Green {
  pub readonly walls: List<Wall>,
  pub readonly tee: Spot,
  pub readonly cup: Vector,
  pub readonly cushion: Cushion,
  pub readonly drag: Drag,
}
  claim @cup.is_near_plot()

pub fn Green.of(layout: Layout) -> Green? {
  claim (result is none) == (layout.obstruction() is not none)
  claim if result is some(green) {
    green.tee == layout.tee and every rail in layout.rails {
      any wall in green.walls { wall.fence == Fence(left_to_right(rail)) }
    }
  }

  // The ball is played against the layout's own cup, materials and rails, and against no others.
  claim if result is some(green) {
    identical(green.cup, Vector.at(layout.cup))
      and identical(green.cushion, Cushion(layout.materials))
      and green.drag == speed.carpet_drag(layout.materials)
  }

  claim if result is some(green) {
    every wall in green.walls {
      any rail in layout.rails {
        wall.fence == Fence(left_to_right(rail)) and identical(wall.arc, Arc(left_to_right(rail)))
      }
    }
  }

  if layout.obstruction() is not none { return none }

  // Rounding and ties would otherwise depend on which rail was drawn first, and from which end.
  rails = layout.rails.map(left_to_right).sorted_by(position)
  Green {
    walls: rails.map(rail => Wall { arc: Arc(rail), fence: Fence(rail) }),
    tee: layout.tee,
    cup: Vector.at(layout.cup),
    cushion: Cushion(layout.materials),
    drag: speed.carpet_drag(layout.materials),
  }
}

fn position(rail: Rail) -> (Int, Int, Int, Int, Int) {
  (rail.start.x, rail.start.y, rail.end.x, rail.end.y, rail.bow)
}

pub fn Green.line_up(self, aim: Aim) -> Ray {
  origin = Vector.at(@tee)
  angle = tau * F64(aim - straight_at_cup) / F64(aim_count)
  Ray { origin, direction: (@cup - origin).unit().turned_right(angle) }
}

// The first wall that the ball would meet within this distance, by its position in `walls`.
pub fn Green.first_contact(self, ray: Ray, reach: F64) -> (Int, Contact)? {
  claim if result is some((_, contact)) { 0.0 <= contact.distance < reach }

  var first: (Int, Contact)? = none, nearest = reach
  for i, wall in @walls {
    invariant if first is some((_, met)) {
      met.distance == nearest and 0.0 <= nearest < reach
    } else {
      identical(nearest, reach)
    }

    if ray.contact_with(wall.arc) is some(contact) and contact.distance < nearest {
      first = (i, contact)
      nearest = contact.distance
    }
  }

  first
}

pub fn Green.allows(self, move: Segment) -> Bool {
  claim result == every wall in @walls { stays_clear(move, wall.fence) }

  @walls.all(wall => wall.fence.allows(move))
}
