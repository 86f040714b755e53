// Whether the cup holds a ball that gets to it.
import ./materials { cup_radius }
import ./speed { Drag, Slowing, Strength }

// The fastest ball that a cup holds, in inches a second, and that only when it's dead center. This
// is the usual figure for golf, 1.63 m/s.
const capture_speed = 64.0

// A place where a ball's center comes over the rim, `distance` inches along its leg. `off_center`
// is how far its line misses the middle of the cup by, as a share of the radius. `drag` is the
// carpet's.
pub data Crossing { distance: F64, slowing: Slowing, off_center: F64, drag: Drag }
  where off_center.abs() <= 1.0

pub fn Crossing.is_reached(self, strength: Strength) -> Bool {
  @slowing.squared_speed(strength) >= 0.0
}

// A ball that's off center has less of the cup to fall into, so it has to be slower.
pub fn Crossing.speed_limit(self) -> F64 { capture_speed * (1.0 - @off_center * @off_center) }

// However near the edge it is, a ball falls in if it would stop before it got to the far rim.
pub fn Crossing.catches(self, strength: Strength) -> Bool {
  to_far_rim = 2.0 * cup_radius * (1.0 - @off_center * @off_center).sqrt()
  squared_speed = @slowing.squared_speed(strength)
  @is_reached(strength)
    and (squared_speed <= @speed_limit() * @speed_limit() or squared_speed <= to_far_rim * @drag)
}

// Whatever the limit's formula, aiming wider of the middle never saves a putt that's too fast.
pub proof fn wider_is_never_easier(near: Crossing, wide: Crossing) {
  require near.off_center.abs() <= wide.off_center.abs()

  claim wide.speed_limit() <= near.speed_limit() + 1e-9
  claim if wide.off_center.abs() == 1.0 { wide.speed_limit() == 0.0 }
}

// The limit falls from 64 inches a second in the middle of the cup, to nothing at its edge. A ball
// is also slow enough if the carpet would stop it within its chord of a 4¼-inch cup.
pub spec fn is_slow_enough(squared_speed: F64, off_center: F64, drag: F64) -> Bool {
  limit = 64.0 * (1.0 - off_center * off_center)
  chord = 4.25 * (1.0 - off_center * off_center).sqrt()
  0.0 <= squared_speed and (squared_speed <= limit * limit or squared_speed <= chord * drag)
}

pub type Outcome = drops | rolls_over | misses

// What becomes of a putt whose route crosses the cup at these places.
pub fn outcome(crossings: [Crossing], strength: Strength) -> Outcome {
  claim (result is :drops) == any crossing in crossings { crossing.catches(strength) }
  claim (result is :misses) == every crossing in crossings { not crossing.is_reached(strength) }

  // Whatever `catches` says, a ball drops if it gets to the cup slowly enough, and not otherwise.
  claim (result is :drops) == any crossing in crossings {
    is_slow_enough(crossing.slowing.squared_speed(strength), crossing.off_center, crossing.drag)
  }

  if crossings.any(crossing => crossing.catches(strength)) { return :drops }
  if crossings.any(crossing => crossing.is_reached(strength)) { :rolls_over } else { :misses }
}
