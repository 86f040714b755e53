// The way that a ball goes from the tee. The carpet is level, and a bounce's angle doesn't depend
// on the speed, so all the putts at one aim share a route. A softer one just stops sooner.
import ./bounce { Ray }
import ./cup { Crossing }
import ./fence { Point, Segment, stays_clear }
import ./green { Aim, Green }
import ./materials { cup_radius }
import ./plot
import ./speed { Slowing, hardest }

// This is enough to ride about ten times round a full circle.
const max_legs = 1000

// A ball is out once it's this many inches off the plot.
const out_of_bounds = 6.0

// One straight roll. `slowing` is as of its start, and `banks` counts the rails that came before
// it.
pub data Leg { move: Segment, length: F64, slowing: Slowing, banks: Int, crossing: Crossing? }

// What happens to the hardest putt at the end of the last leg.
pub type Ending = stops | leaves_plot | too_many_legs | stopped_by_fence

pub data Route { legs: List<Leg>, ending: Ending }

// Whether the legs make one unbroken path from the tee, which touches no rail's fence.
pub spec fn is_fair_path(legs: [Leg], green: Green) -> Bool {
  every i, leg in legs {
    leg.move.from == (if i == 0 { Point.at(green.tee) } else { legs[i - 1].move.to })
      and every wall in green.walls { stays_clear(leg.move, wall.fence) }
  }
}

pub fn Route.new(green: Green, aim: Aim) -> Route {
  claim is_fair_path(result.legs, green)

  var legs = List<Leg>(), ray = green.line_up(aim), from = Point.at(green.tee)
  var slowing = Slowing {}, banks = 0, last_wall: Int? = none
  for _ in 0..max_legs {
    (to_rest, to_edge) = (max(slowing.squared_speed(hardest), 0.0) / green.drag, distance_out(ray))
    hit = green.first_contact(ray, min(to_rest, to_edge))
    length = if hit is some((_, contact)) { contact.distance } else { min(to_rest, to_edge) }
    move = Segment { from, to: Point.nearest(ray.after(length)) }
    if not green.allows(move) { return Route { legs, ending: :stopped_by_fence } }

    legs.push(Leg {
      move,
      length,
      slowing,
      banks,
      crossing: cross_cup(green, ray, length, slowing),
    })

    (wall, contact) = hit
      else return Route { legs, ending: if to_edge < to_rest { :leaves_plot } else { :stops } }

    bounce = green.cushion.bounce(ray.direction, contact.normal)
    ray = Ray { origin: ray.after(length), direction: bounce.direction }
    from = move.to
    slowing = slowing.after_roll(length, green.drag).after_bounce(bounce.speed_kept)

    // Riding round a curve takes many small bounces, which count as one bank.
    if last_wall != wall { banks += 1 }
    last_wall = wall
  }

  Route { legs, ending: :too_many_legs }
}

pub fn Route.crossings(self) -> List<Crossing> { @legs.filter_map(leg => leg.crossing) }

fn cross_cup(green: Green, ray: Ray, length: F64, slowing: Slowing) -> Crossing? {
  rim = try ray.entry(green.cup, cup_radius)
  if rim.distance > length { return none }
  Crossing {
    slowing: slowing.after_roll(rim.distance, green.drag),
    off_center: (green.cup - ray.origin).dot(ray.direction.left()) / cup_radius,
  }
}

fn distance_out(ray: Ray) -> F64 {
  min(
    distance_past(ray.origin.x, ray.direction.x, F64(plot.width_inches)),
    distance_past(ray.origin.y, ray.direction.y, F64(plot.depth_inches)),
  )
}

// How far a ball rolls before it's out along one axis, on which the plot goes from 0 to `size`.
fn distance_past(position: F64, heading: F64, size: F64) -> F64 {
  if heading == 0.0 { return F64.infinity() }
  edge = if heading > 0.0 { size + out_of_bounds } else { -out_of_bounds }
  max((edge - position) / heading, 0.0)
}
