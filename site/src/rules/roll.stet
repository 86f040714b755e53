// One putt in full, to draw, play back and describe.
import ./green { Green }
import ./leg { Leg }
import ./route { Route }
import ./speed { Strength }
import ./survey { Putt }
import ./vector { Vector }

pub type Finish = drops(speed: F64) | stops | leaves_plot | jams

// Where the ball is at some time, in seconds, and its speed as it goes on from there.
pub data Mark { position: Vector, time: F64, speed: F64 }

pub data Roll {
  marks: List<Mark> = [],
  drag: F64,
  finish: Finish = :stops,
  banks: Int = 0,
  speed_over_cup: F64? = none,  // Its speed when it first rolled over the cup, if it did.
}

pub fn Roll.new(green: Green, putt: Putt) -> Roll {
  route = Route(green, putt.aim)
  var roll = Roll { drag: green.drag }
  roll.marks.push(Mark { position: Vector.at(green.tee), time: 0.0, speed: 0.0 })
  for leg in route.legs {
    if not roll.follow(leg, putt.strength) { return roll }
  }

  roll.finish = match route.ending {
    :stops => :stops
    :leaves_plot => :leaves_plot
    :too_many_legs | :stopped_by_fence(_) => :jams
  }

  roll
}

// Returns true if the ball gets to the end of the leg.
fn Roll.follow(edit self, leg: Leg, strength: Strength) -> Bool {
  @banks = leg.banks
  squared_speed = max(leg.slowing.squared_speed(strength), 0.0)
  if leg.crossing is some(crossing) and crossing.is_reached(strength) {
    at_rim = crossing.slowing.squared_speed(strength)
    if crossing.catches(strength) {
      @advance(leg, squared_speed, (squared_speed - at_rim) / @drag)
      @finish = :drops(at_rim.sqrt())
      return false
    }

    if @speed_over_cup is none { @speed_over_cup = at_rim.sqrt() }
  }

  to_rest = squared_speed / @drag
  @advance(leg, squared_speed, min(leg.length, to_rest))
  to_rest >= leg.length
}

fn Roll.advance(edit self, leg: Leg, squared_speed: F64, distance: F64) {
  (before, after) = (squared_speed.sqrt(), max(squared_speed - distance * @drag, 0.0).sqrt())
  time = @seconds() + 2.0 * (before - after) / @drag
  @marks[@marks.size - 1].speed = before
  @marks.push(Mark { position: leg.position_after(distance), time, speed: 0.0 })
}

pub fn Roll.seconds(self) -> F64 { @marks[@marks.size - 1].time }

pub fn Roll.end(self) -> Vector { @marks[@marks.size - 1].position }

pub fn Roll.path(self) -> List<Vector> { @marks.map(mark => mark.position) }

pub fn Roll.position_at(self, time: F64) -> Vector {
  next = max(@marks.partition_point(mark => mark.time <= time), 1)
  to = @marks.get(next) else return @end()
  from = @marks[next - 1]
  if to.position == from.position { return from.position }

  // The drag comes off the squared speed, so the deceleration is half of it.
  elapsed = time - from.time
  distance = from.speed * elapsed - @drag / 4.0 * elapsed * elapsed
  from.position + (to.position - from.position).unit() * distance
}
