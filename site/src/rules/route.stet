// The way that a ball goes from the tee. The carpet is level, and a bounce's angle doesn't depend
// on the speed, so all the putts at one aim share a route. A softer one just stops sooner.
import ./bounce { Ray }
import ./cup { Crossing }
import ./fence { Point, stays_clear }
import ./green { Aim, Green }
import ./leg { Leg, has_true_crossing, is_slowed_to_rim, misses_no_crossing }
import ./plot
import ./speed { Slowing, Strength, hardest, is_no_faster }
import ./vector { Vector }

// This is enough to ride about ten times round a full circle.
const max_legs = 1000

// A ball is out once it's this many inches off the plot.
pub const out_of_bounds = 6.0

// What happens to the hardest putt at the end of the last leg. `stopped_by_fence` has the leg that
// was refused.
pub type Ending = stops | leaves_plot | too_many_legs | stopped_by_fence(Leg)

pub data Route { legs: List<Leg>, ending: Ending }

// Whether the legs make one unbroken path from the tee, which touches no rail's fence.
pub spec fn is_fair_path(legs: [Leg], green: Green) -> Bool {
  every i, leg in legs {
    leg.move.from == (if i == 0 { Point.at(green.tee) } else { legs[i - 1].move.to })
      and every wall in green.walls { stays_clear(leg.move, wall.fence) }
  }
}

// Whether the ball leaves the tee at the speed that it was hit, and leaves each rail no faster than
// the carpet brought it there.
spec fn never_gains_speed(legs: [Leg], drag: F64) -> Bool {
  every i, leg in legs {
    if i == 0 {
      leg.slowing.share_kept == 1.0 and leg.slowing.lost == 0.0
    } else {
      is_no_faster(leg.slowing, legs[i - 1].slowing, legs[i - 1].length * drag)
    }
  }
}

// A route can't end early. It has no legs only if a fence refused the first.
spec fn ends_for_its_reason(route: Route, green: Green) -> Bool {
  match route.ending {
    :stops =>
      route.legs.last() is some(leg) and leg.slowing.stops_after(leg.length, hardest, green.drag)
    :leaves_plot => route.legs.last() is some(leg) and is_out(leg.ray.after(leg.length))
    :too_many_legs => route.legs.size == 1000
    :stopped_by_fence(leg) => leg.move.from == (route.legs.last()?.move.to else Point.at(green.tee))
      and any wall in green.walls { not stays_clear(leg.move, wall.fence) }
  }
}

spec fn is_out(ball: Vector) -> Bool {
  is_past_edge(ball.x, F64(plot.width_inches)) or is_past_edge(ball.y, F64(plot.depth_inches))
}

spec fn is_past_edge(position: F64, size: F64) -> Bool {
  position < -5.99 or position > size + 5.99
}

pub fn Route.new(green: Green, aim: Aim) -> Route {
  claim is_fair_path(result.legs, green)
  claim ends_for_its_reason(result, green)
  claim if result.legs.first() is some(leg) { identical(leg.ray, green.line_up(aim)) }
  claim never_gains_speed(result.legs, green.drag)
  claim every leg in result.legs { is_slowed_to_rim(leg.crossing, leg.slowing, green.drag) }
  claim every leg in result.legs {
    has_true_crossing(leg, green.cup) and misses_no_crossing(leg, green.cup)
  }

  var legs = List<Leg>(), ray = green.line_up(aim), from = Point.at(green.tee)
  var slowing = Slowing {}, banks = 0, last_wall: Int? = none
  spec aimed = ray
  for count in 0..max_legs {
    invariant from.is_at(ray.origin) and legs.size == count
    invariant identical(if count == 0 { ray } else { legs[0].ray }, aimed)
    invariant if legs.last() is some(last) {
      from == last.move.to and is_no_faster(slowing, last.slowing, last.length * green.drag)
    } else {
      from == Point.at(green.tee) and slowing.share_kept == 1.0 and slowing.lost == 0.0
    }

    (to_rest, to_edge) = (slowing.distance_to_rest(hardest, green.drag), distance_out(ray))
    reach = if to_edge < to_rest { to_edge } else { to_rest }
    hit = green.first_contact(ray, reach)
    length = if hit is some((_, contact)) { contact.distance } else { reach }
    leg = Leg(green, from, ray, length, slowing, banks)
    if not green.allows(leg.move) { return Route { legs, ending: :stopped_by_fence(leg) } }

    legs.push(leg)
    (wall, contact) = hit
      else return Route { legs, ending: if to_edge < to_rest { :leaves_plot } else { :stops } }

    bounce = green.cushion.bounce(ray.direction, contact.normal)
    ray = Ray { origin: ray.after(length), direction: bounce.direction }
    from = leg.move.to
    slowing = slowing.after_bank(length, green.drag, bounce.speed_kept)

    // Riding round a curve takes many small bounces, which count as one bank.
    if last_wall != wall { banks += 1 }
    last_wall = wall
  }

  Route { legs, ending: :too_many_legs }
}

pub fn Route.crossings(self) -> List<Crossing> { @legs.filter_map(leg => leg.crossing) }

// The count only sees the list of crossings, so this ties its verdict back to the legs.
pub proof fn drops_on_some_leg(route: Route, strength: Strength) {
  claim if route.crossings() returns crossings {
    (cup.outcome(crossings, strength) is :drops) == any leg in route.legs { leg.sinks(strength) }
  }
}

fn distance_out(ray: Ray) -> F64 {
  claim result >= 0.0
  claim if result <= 2000.0 { is_out(ray.after(result)) }

  min(
    distance_past(ray.origin.x, ray.direction.x, F64(plot.width_inches)),
    distance_past(ray.origin.y, ray.direction.y, F64(plot.depth_inches)),
  )
}

// How far a ball rolls before it's out along one axis, on which the plot goes from 0 to `size`.
fn distance_past(position: F64, heading: F64, size: F64) -> F64 {
  proved require position.abs() <= 1000.0 and heading.abs() <= 1.1 and 0.0 <= size <= 1000.0

  claim result >= 0.0
  claim if result <= 2000.0 { is_past_edge(position + heading * result, size) }

  // The proof needs a divisor that isn't all but zero.
  if heading.abs() < 1e-30 { return F64.infinity() }
  edge = if heading > 0.0 { size + out_of_bounds } else { -out_of_bounds }
  max((edge - position) / heading, 0.0)
}
