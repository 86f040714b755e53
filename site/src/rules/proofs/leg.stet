// Why a leg's crossing is where its move comes to the cup. That's shown for the ray, by Pythagoras,
// and then for the move, which keeps within 0.002 inches of the ray.
part of leg

const squared_radius = cup_radius * cup_radius

spec fn ahead_of(ray: Ray, cup: Vector) -> F64 { (cup - ray.origin).dot(ray.direction) }

spec fn aside_of(ray: Ray, cup: Vector) -> F64 { (cup - ray.origin).dot(ray.direction.left()) }

spec fn squares(a: F64, b: F64) -> F64 { a * a + b * b }

spec fn is_entry(found: Crossing?, ray: Ray, length: F64, cup: Vector) -> Bool {
  rim = ray.entry(cup, cup_radius) else return found is none
  crossing = found else return rim.distance > length
  0.0 <= crossing.distance <= length
    and identical(crossing.distance, rim.distance)
    and identical(crossing.off_center, aside_of(ray, cup) / cup_radius)
}

proof fn crossing_is_true(leg: Leg, cup: Vector) {
  require cup.is_near_plot() and is_entry(leg.crossing, leg.ray, leg.length, cup)

  claim has_true_crossing(leg, cup)

  if leg.crossing is some(crossing) {
    entry_is_at_cup(leg.ray, cup)
    move_is_as_near_as_ray(leg, cup, crossing.distance)
    aside_is_the_miss(leg.ray, cup)
  }
}

proof fn no_crossing_is_missed(leg: Leg, cup: Vector) {
  require cup.is_near_plot() and is_entry(leg.crossing, leg.ray, leg.length, cup)

  claim misses_no_crossing(leg, cup)

  prove every distance: F64 {
    if comes_past_rim(leg, cup, distance) {
      leg.crossing is some(crossing) and crossing.distance <= distance
    }
  } by {
    move_is_as_near_as_ray(leg, cup, 0.0)
    move_is_as_near_as_ray(leg, cup, distance)
    no_entry_is_missed(leg.ray, cup, distance)
  }
}

proof fn move_is_as_near_as_ray(leg: Leg, cup: Vector, distance: F64) {
  require cup.is_near_plot() and 0.0 <= distance <= leg.length

  claim is_as_near(leg.position_after(distance), leg.ray.after(distance), cup)

  (from, to) = (leg.move.from.position(), leg.move.to.position())
  rounded_line_is_near(leg.ray.origin.x, leg.ray.direction.x, leg.length, from.x, to.x, distance)
  rounded_line_is_near(leg.ray.origin.y, leg.ray.direction.y, leg.length, from.y, to.y, distance)
  neighbors_are_as_near(leg.position_after(distance), leg.ray.after(distance), cup)
}

spec fn is_as_near(rounded: Vector, exact: Vector, cup: Vector) -> Bool {
  (if exact.squared_distance(cup) <= squared_radius + 0.001 {
    is_at_cup(rounded, cup)
  } else {
    exact.squared_distance(cup) > squared_radius + 0.001
  }) and (if is_past_rim(rounded, cup) { exact.squared_distance(cup) <= squared_radius - 0.001 })
}

proof fn rounded_line_is_near(
  origin: F64,
  heading: F64,
  length: F64,
  from: F64,
  to: F64,
  distance: F64,
) {
  require origin.abs() <= 1000.0 and heading.abs() <= 1.1 and 0.0 <= distance <= length <= 2000.0
  require from.is_near(origin, 0.0005) and to.is_near(origin + heading * length, 0.0005)

  spec rounded = if distance < length { from + (to - from) * (distance / length) } else { to }
  claim rounded.is_near(origin + heading * distance, 0.002)
  claim (origin + heading * distance).abs() <= 4000.0

  if distance < length {
    share_is_a_fraction(distance, length)
    share_of_line_is_near(origin, heading, length, from, to, distance, distance / length)
  }
}

// This has to hold for a leg of any length, however near to zero.
proof fn share_is_a_fraction(distance: F64, length: F64) {
  require 0.0 <= distance < length <= 2000.0

  claim 0.0 <= distance / length <= 1.0
  claim (distance / length * length).is_near(distance, 1e-5)
}

proof fn share_of_line_is_near(
  origin: F64,
  heading: F64,
  length: F64,
  from: F64,
  to: F64,
  distance: F64,
  share: F64,
) {
  require origin.abs() <= 1000.0 and heading.abs() <= 1.1 and 0.0 <= distance <= length <= 2000.0
  require from.is_near(origin, 0.0005) and to.is_near(origin + heading * length, 0.0005)
  require 0.0 <= share <= 1.0 and (share * length).is_near(distance, 1e-5)

  claim (from + (to - from) * share).is_near(origin + heading * distance, 0.002)

  prove ((to - (origin + heading * length)) * share).abs() <= 0.0006
}

proof fn neighbors_are_as_near(rounded: Vector, exact: Vector, cup: Vector) {
  require cup.is_near_plot() and exact.x.abs() <= 4000.0 and exact.y.abs() <= 4000.0
  require rounded.x.is_near(exact.x, 0.002) and rounded.y.is_near(exact.y, 0.002)

  claim is_as_near(rounded, exact, cup)

  if (cup.x - exact.x).abs() <= 3.0 and (cup.y - exact.y).abs() <= 3.0 {
    squares_are_near(cup.x - rounded.x, cup.x - exact.x)
    squares_are_near(cup.y - rounded.y, cup.y - exact.y)
    prove rounded.squared_distance(cup).is_near(exact.squared_distance(cup), 0.04)
  } else {
    prove (cup.x - rounded.x).abs() >= 2.9 or (cup.y - rounded.y).abs() >= 2.9
    prove rounded.squared_distance(cup) >= 8.0 and exact.squared_distance(cup) >= 8.0
  }
}

proof fn squares_are_near(a: F64, b: F64) {
  require a.abs() <= 3.1 and b.abs() <= 3.0 and a.is_near(b, 0.0021)

  claim (a * a).is_near(b * b, 0.015)
}

proof fn pythagoras(ray: Ray, cup: Vector, distance: F64) {
  require cup.is_near_plot() and 0.0 <= distance <= 5000.0

  spec ahead = ahead_of(ray, cup)
  spec aside = aside_of(ray, cup)
  claim ahead.abs() <= 4500.0 and aside.abs() <= 4500.0
  claim ray.after(distance).squared_distance(cup).is_near(squares(ahead - distance, aside), 0.0002)
}

proof fn entry_is_at_cup(ray: Ray, cup: Vector) {
  require cup.is_near_plot()

  claim if ray.entry(cup, cup_radius) is some(rim) {
    0.0 <= rim.distance and ray.after(rim.distance).squared_distance(cup) <= squared_radius + 0.001
  }

  pythagoras(ray, cup, 0.0)
  if ray.entry(cup, cup_radius) is some(rim) {
    root_is_in_circle(ahead_of(ray, cup), aside_of(ray, cup), rim.distance)
    pythagoras(ray, cup, rim.distance)
  }
}

proof fn root_is_in_circle(ahead: F64, aside: F64, distance: F64) {
  require 0.0 < ahead <= 4500.0 and aside.abs() < cup_radius
  require identical(distance, max(ahead - (squared_radius - aside * aside).sqrt(), 0.0))

  claim 0.0 <= distance <= 5000.0 and squares(ahead - distance, aside) <= squared_radius + 0.0001
}

proof fn aside_is_the_miss(ray: Ray, cup: Vector) {
  require cup.is_near_plot() and ray.entry(cup, cup_radius) is not none

  spec miss = aside_of(ray, cup) / cup_radius * cup_radius
  claim ray.after(ahead_of(ray, cup)).squared_distance(cup).is_near(miss * miss, 0.001)

  pythagoras(ray, cup, 0.0)
  pythagoras(ray, cup, ahead_of(ray, cup))
}

proof fn no_entry_is_missed(ray: Ray, cup: Vector, distance: F64) {
  require cup.is_near_plot() and 0.0 <= distance <= 2000.0
  require ray.after(0.0).squared_distance(cup) > squared_radius + 0.001
  require ray.after(distance).squared_distance(cup) <= squared_radius - 0.001

  claim ray.entry(cup, cup_radius) is some(rim) and rim.distance <= distance

  pythagoras(ray, cup, 0.0)
  pythagoras(ray, cup, distance)
  root_comes_first(ahead_of(ray, cup), aside_of(ray, cup), distance)
}

proof fn root_comes_first(ahead: F64, aside: F64, distance: F64) {
  require ahead.abs() <= 4500.0 and aside.abs() <= 4500.0 and 0.0 <= distance <= 2000.0
  require squares(ahead - 0.0, aside) >= squared_radius + 0.0005
  require squares(ahead - distance, aside) <= squared_radius - 0.0005

  claim ahead > 0.0 and aside.abs() < cup_radius
  claim max(ahead - (squared_radius - aside * aside).sqrt(), 0.0) <= distance
}
