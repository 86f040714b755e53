// One putt in full, to draw, play back and describe.
import ./cup
import ./fence { Point }
import ./green { Green }
import ./leg { Leg, is_at_cup, is_on }
import ./route { Route }
import ./speed { Drag, Strength }
import ./survey { Putt }
import ./vector { Vector }

pub type Finish = drops(speed: F64) | stops | leaves_plot | jams

// The ball comes onto the leg at `speed`, and rolls `distance` inches of it. The times are in
// seconds.
type Stage { leg: Leg, distance: F64, speed: F64, start_time: F64, end_time: F64 }
  claim @distance >= 0.0

fn Stage.end(self) -> Vector { @leg.position_after(@distance) }

pub type Roll {
  tee: Point,
  stages: List<Stage> = [],
  drag: Drag,
  pub readonly finish: Finish = :stops,
  pub readonly banks: Int = 0,
  // Its speed when it first rolled over the cup, if it did.
  pub readonly speed_over_cup: F64? = none,
}

pub fn Roll.new(green: Green, putt: Putt) -> Roll {
  claim follows(result, Route(green, putt.aim).legs) and result.tee == Point.at(green.tee)

  // A putt that you watch drops just if it was counted as dropping, and then it ends at the cup.
  claim (result.finish is :drops(_))
    == (cup.outcome(Route(green, putt.aim).crossings(), putt.strength) is :drops)
  claim if result.finish is :drops(_) { is_at_cup(result.end(), green.cup) }

  Roll.along(Route(green, putt.aim), green, putt.strength)
}

// Whether the ball takes these legs in order, and finishes each before it begins the next.
spec fn follows(roll: Roll, legs: [Leg]) -> Bool {
  roll.stages.size <= legs.size and every i, stage in roll.stages {
    identical(stage.leg, legs[i])
      and (stage.distance == stage.leg.length or i == roll.stages.size - 1)
  }
}

fn Roll.along(way: Route, green: Green, strength: Strength) -> Roll {
  claim follows(result, way.legs) and result.tee == Point.at(green.tee)
  claim (result.finish is :drops(_)) == any leg in way.legs { leg.sinks(strength) }
  claim if result.finish is :drops(_) {
    result.stages.last() is some(last)
      and last.leg.crossing is some(crossing)
      and identical(last.distance, crossing.distance)
  }

  // The count has the last word, so that rounding can't stop a ball short of its drop.
  is_counted = way.legs.any(leg => leg.sinks(strength))
  var roll = Roll { tee: Point.at(green.tee), drag: green.drag }
  for at, leg in way.legs {
    invariant roll.stages.size == at and roll.finish is :stops and roll.tee == Point.at(green.tee)
    invariant every i, stage in roll.stages {
      identical(stage.leg, way.legs[i]) and stage.distance == stage.leg.length
    }

    invariant every i in 0..at { not way.legs[i].sinks(strength) }

    if leg.crossing is some(crossing) and crossing.is_reached(strength) {
      at_rim = crossing.slowing.squared_speed(strength).sqrt()
      if crossing.catches(strength) {
        roll.advance(leg, strength, crossing.distance)
        roll.finish = :drops(at_rim)
        return roll
      }

      if roll.speed_over_cup is none { roll.speed_over_cup = at_rim }
    }

    to_rest = leg.slowing.distance_to_rest(strength, green.drag)
    if to_rest < leg.length and not is_counted {
      roll.advance(leg, strength, to_rest)
      return roll
    }

    roll.advance(leg, strength, leg.length)
  }

  roll.finish = match way.ending {
    :stops => :stops
    :leaves_plot => :leaves_plot
    :too_many_legs | :stopped_by_fence(_) => :jams
  }

  roll
}

fn Roll.advance(edit self, leg: Leg, strength: Strength, distance: F64) {
  proved require distance >= 0.0

  squared_speed = max(leg.slowing.squared_speed(strength), 0.0)
  (before, after) = (squared_speed.sqrt(), max(squared_speed - distance * @drag, 0.0).sqrt())
  start_time = @seconds()
  end_time = start_time + 2.0 * (before - after) / @drag
  @stages.push(Stage { leg, distance, speed: before, start_time, end_time })
  @banks = leg.banks
}

pub fn Roll.seconds(self) -> F64 { @stages.last()?.end_time else 0.0 }

pub fn Roll.end(self) -> Vector {
  last = @stages.last() else return @tee.position()
  last.end()
}

pub fn Roll.path(self) -> List<Vector> { [@tee.position()] + @stages.map(stage => stage.end()) }

pub fn Roll.position_at(self, time: F64) -> Vector {
  claim if @stages.is_empty() {
    identical(result, @tee.position())
  } else {
    any stage in @stages { is_on(result, stage.leg.move) }
  }

  stage = @stages.get(@stages.partition_point(it => it.end_time <= time)) else return @end()

  // The drag comes off the squared speed, so the deceleration is half of it.
  elapsed = time - stage.start_time
  distance = stage.speed * elapsed - @drag / 4.0 * elapsed * elapsed
  stage.leg.position_after(distance.clamp(0.0, stage.distance))
}

// Whenever you look, the ball is on the tee, or on a move that touches no fence.
pub proof fn watched_ball_is_clear_of_fences(green: Green, putt: Putt, time: F64) {
  claim if Roll(green, putt) returns roll
      and roll.position_at(time) returns ball
      and Route(green, putt.aim) returns way {
    identical(ball, Point.at(green.tee).position()) or any leg in way.legs {
      is_on(ball, leg.move)
        and every wall in green.walls { fence.stays_clear(leg.move, wall.fence) }
    }
  }
}

// Each line of the trail that's drawn runs along one of those moves, from its start.
pub proof fn trail_cuts_no_corner(green: Green, putt: Putt) {
  claim if Roll(green, putt) returns roll
      and roll.path() returns path
      and Route(green, putt.aim) returns way {
    path.size <= way.legs.size + 1 and every i in 0..path.size - 1 {
      identical(path[i], way.legs[i].move.from.position()) and is_on(path[i + 1], way.legs[i].move)
    }
  }
}
