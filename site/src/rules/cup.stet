// Whether the cup holds a ball that gets to it.
import ./speed { Slowing, Strength }

// The fastest ball that a cup holds, in inches a second, and that only when it's dead center. This
// is the usual figure for golf, 1.63 m/s.
const capture_speed = 64.0

// A place where a ball's center comes over the rim. `off_center` is how far its line misses the
// middle of the cup by, as a share of the radius.
pub data Crossing { slowing: Slowing, off_center: F64 }

pub fn Crossing.is_reached(self, strength: Strength) -> Bool {
  @slowing.squared_speed(strength) >= 0.0
}

// A ball that's off center has less of the cup to fall into, so it has to be slower.
pub fn Crossing.speed_limit(self) -> F64 {
  share = @off_center.abs()
  if share <= 1.0 { capture_speed * (1.0 - share * share) } else { 0.0 }
}

pub fn Crossing.catches(self, strength: Strength) -> Bool {
  0.0 <= @slowing.squared_speed(strength) <= @speed_limit() * @speed_limit()
}

pub type Outcome = drops | rolls_over | misses

// What becomes of a putt whose route crosses the cup at these places.
pub fn outcome(crossings: [Crossing], strength: Strength) -> Outcome {
  claim (result is :drops) == any crossing in crossings { crossing.catches(strength) }
  claim (result is :misses) == every crossing in crossings { not crossing.is_reached(strength) }

  // Whatever `catches` says, no ball drops unless it gets to the cup at 64 inches a second or less.
  claim if result is :drops {
    any crossing in crossings {
      0.0 <= crossing.slowing.squared_speed(strength) <= 64.0 * 64.0
    }
  }

  // Nor is a good putt turned away: one that's that slow, and dead center, drops.
  claim every crossing in crossings {
    if crossing.off_center == 0.0
        and 0.0 <= crossing.slowing.squared_speed(strength) <= 64.0 * 64.0 {
      result is :drops
    }
  }

  if crossings.any(crossing => crossing.catches(strength)) { return :drops }
  if crossings.any(crossing => crossing.is_reached(strength)) { :rolls_over } else { :misses }
}
