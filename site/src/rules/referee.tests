// A referee follows each putt with a plain model of the physics. It carries the ball's own velocity
// from rail to rail, and uses nothing from bounce, speed or cup. Bank shots magnify rounding, so it
// judges a route a leg at a time, and doesn't trace one of its own.
import math { pi }
import ./arc { Arc }
import ./cup { Outcome }
import ./green { Aim, Green, aim_count }
import ./helpers { Clutter, Tangle }
import ./layout { Layout }
import ./leg { Leg }
import ./materials { Materials }
import ./patterns { Pattern }
import ./roll { Roll }
import ./route { Route }
import ./speed { Strength }
import ./survey { Putt, Survey }
import ./vector { Vector }

fn nearest_point(arc: Arc, ball: Vector) -> Vector {
  if not arc.is_beside(ball) {
    return if (ball - arc.start).length() < (ball - arc.end).length() { arc.start } else { arc.end }
  }

  circle = arc.circle else return arc.start + arc.forward * (ball - arc.start).dot(arc.forward)
  circle.center + (ball - circle.center).unit() * circle.radius
}

// The way out from each place where the ball touches wood.
fn touches(layout: Layout, ball: Vector) -> List<Vector> {
  points = layout.rails
    .map(rail => Arc(rail))
    .flat_map(arc => [arc.start, arc.end, nearest_point(arc, ball)])
  points
    .map(point => ball - point)
    .filter(gap => gap.length().is_near(1.59, 1e-6))
    .map(gap => gap.unit())
}

// Returns the ball's new velocity.
fn rebound(velocity: Vector, normal: Vector, materials: Materials) -> Vector {
  into = -velocity.dot(normal)
  sideways = velocity + normal * into
  out = into * F64(materials.rebound) / 100.0
  if sideways.length() < 1e-9 { return normal * out }

  friction = (100.0 / F64(100 - materials.curve_loss)).ln() * 2.0 / pi
  rubbed_off = friction * (into + max(out, 0.0349 * velocity.length()))
  slide = sideways.length() - min(rubbed_off, sideways.length() * 2.0 / 7.0)
  heading = sideways.unit() * slide + normal * max(out, 0.0349 * slide)
  heading.unit() * slide.hypot(out)
}

// Returns the share of its speed that the ball keeps at the end of each leg but the last.
fn judge_bounces(layout: Layout, legs: [Leg]) -> List<F64> {
  var shares = List<F64>()
  for i in 1..legs.size {
    (before, after) = (legs[i - 1].ray, legs[i].ray)
    expect (before.origin + before.direction * legs[i - 1].length - after.origin).length() < 1e-9

    struck = touches(layout, after.origin).filter(normal => before.direction.dot(normal) < 1e-6)
    velocities = struck.map(normal => rebound(before.direction, normal, layout.materials))
    velocity = velocities.first_where(it => (it.unit() - after.direction).length() < 1e-5)
      else panic("no rail would have sent the ball that way")
    expect velocity.length() <= 1.0 + 1e-12
    shares.push(velocity.length())
  }

  shares
}

data Ruling { outcome: Outcome, end: Vector, seconds: F64 }

fn judge_putt(layout: Layout, legs: [Leg], shares: [F64], strength: Strength) -> Ruling {
  // A ball that's rolling at 6 ft/s stops in the carpet's own distance.
  braking = 72.0 * 72.0 / (2.0 * 1.2 * F64(layout.materials.carpet_roll.units))
  var pace = 12.0 * (4.0 + F64(strength) / 2.0)
  var ruling = Ruling { outcome: :misses, end: Vector.at(layout.tee), seconds: 0.0 }
  for i, leg in legs {
    var distance = min(leg.length, pace * pace / (2.0 * braking))
    to_cup = Vector.at(layout.cup) - leg.ray.origin
    abreast = to_cup.dot(leg.ray.direction)
    miss = (to_cup - leg.ray.direction * abreast).length()
    if abreast > 0.0 and miss < 2.125 {
      half_chord = (2.125 * 2.125 - miss * miss).sqrt()
      if abreast - half_chord <= distance {
        is_held = pace_after(pace, braking, abreast + half_chord) == 0.0
          or pace_after(pace, braking, abreast - half_chord) <= 64.0 * (half_chord / 2.125).powi(2)
        ruling.outcome = if is_held { :drops } else { :rolls_over }
        if is_held { distance = abreast - half_chord }
      }
    }

    ruling.end = leg.ray.origin + leg.ray.direction * distance
    ruling.seconds += (pace - pace_after(pace, braking, distance)) / braking
    if ruling.outcome is :drops or distance < leg.length { break }
    pace = pace_after(pace, braking, distance) * (shares.get(i) else break)
  }

  ruling
}

fn pace_after(pace: F64, braking: F64, distance: F64) -> F64 {
  max(pace * pace - 2.0 * braking * distance, 0.0).sqrt()
}

// Checks that the watched ball agrees at every strength, and returns the outcome of each.
fn judge_aim(layout: Layout, green: Green, aim: Aim) -> List<Outcome> {
  Route { legs, ending } = Route(green, aim)
  expect ending is not :stopped_by_fence(_)

  to_cup = Vector.at(layout.cup) - Vector.at(layout.tee)
  bearing = to_cup.y.atan2(to_cup.x) + (F64(aim) / 4.0 - 180.0).to_radians()
  expect (legs[0].ray.direction - Vector { x: bearing.cos(), y: bearing.sin() }).length() < 1e-9

  shares = judge_bounces(layout, legs)
  var outcomes = List<Outcome>()
  for strength in 0..25 {
    (ruling, roll) =
      (judge_putt(layout, legs, shares, strength), Roll(green, Putt { aim, strength }))
    expect (roll.finish is :drops(_)) == (ruling.outcome is :drops)
    expect (roll.end() - ruling.end).length() < 0.002
      and roll.seconds().is_near(ruling.seconds, 0.001)
    outcomes.push(ruling.outcome)
  }

  outcomes
}

test "the referee agrees with the count on every putt of every pattern" {
  set_time_limit(120s)
  layout = Pattern.all[each(0..Pattern.all.size)].layout()
  (green, survey) = (try Green.of(layout), try Survey.of(layout))
  for aim in 0..aim_count {
    expect judge_aim(layout, green, aim) == survey.rows.map(row => row[aim])
  }
}

fn judge_all_round(layout: Layout, first: Aim) {
  green = Green.of(layout) else return
  for aim in first % 90..aim_count by 90 {
    crossings = Route(green, aim).crossings()
    for strength, outcome in judge_aim(layout, green, aim) {
      expect cup.outcome(crossings, strength) == outcome
    }
  }
}

test "the referee agrees in any tangle of rails" (tangle: Tangle, first: Aim) {
  set_time_limit(120s)
  judge_all_round(tangle.layout(), first)
}

test "the referee agrees among short, crowded rails" (clutter: Clutter, first: Aim) {
  set_time_limit(120s)
  judge_all_round(clutter.layout(), first)
}
