// Speeds are in inches a second. They're mostly kept squared, since the carpet takes the same
// amount off the square in every inch.
import ./materials { Materials }

// The fan has 25 strengths, from 4 to 16 feet a second.
pub const strength_count = 25
pub const hardest: Strength = strength_count - 1

pub type Strength = Int where 0 <= it < strength_count

pub fn launch_speed(strength: Strength) -> F64 { F64(48 + 6 * strength) }

pub type Share = F64 where 0.0 <= it <= 1.0

const ramp_speed = 72.0

// How much the carpet takes off a ball's squared speed in an inch. Every carpet takes some.
pub type Drag = F64 where 20.0 <= it <= 150.0

// In inches. The hardest putt rolls about 1,700 on the fastest carpet.
pub type Distance = F64 where 0.0 <= it <= 2000.0

pub fn carpet_drag(materials: Materials) -> Drag {
  // A ball that comes off the ramp stops after the distance that was entered, in tenths of a foot.
  claim (result * 1.2 * F64(materials.carpet_roll.units)).is_near(72.0 * 72.0, 1e-6)

  inches_rolled = F64(materials.carpet_roll.units) * 12.0 / 10.0
  ramp_speed * ramp_speed / inches_rolled
}

// All that has slowed a ball since the tee. One value serves for every strength.
pub data Slowing { share_kept: F64 = 1.0, lost: F64 = 0.0 }
  where 0.0 <= share_kept <= 1.0 and 0.0 <= lost <= 1e6

// This is negative if a putt of this strength stops before it gets here.
pub fn Slowing.squared_speed(self, strength: Strength) -> F64 {
  launch_speed(strength) * launch_speed(strength) * @share_kept - @lost
}

pub spec fn Slowing.stops_after(self, distance: F64, strength: Strength, drag: F64) -> Bool {
  (distance * drag).is_near(max(@squared_speed(strength), 0.0), 1e-6)
}

pub fn Slowing.distance_to_rest(self, strength: Strength, drag: Drag) -> Distance {
  claim @stops_after(result, strength, drag)

  max(@squared_speed(strength), 0.0) / drag
}

pub fn Slowing.after_roll(self, distance: Distance, drag: Drag) -> Slowing {
  claim is_slower_by(result, self, distance * drag)

  Slowing { ..self, lost: @lost + distance * drag }
}

fn Slowing.after_bounce(self, speed_kept: Share) -> Slowing {
  factor = speed_kept * speed_kept
  Slowing { share_kept: @share_kept * factor, lost: @lost * factor }
}

// The ball rolls this far, and then comes off a rail.
pub fn Slowing.after_bank(self, distance: Distance, drag: Drag, speed_kept: Share) -> Slowing {
  claim is_no_faster(result, self, distance * drag)

  @after_roll(distance, drag).after_bounce(speed_kept)
}

// These two hold at every strength, and allow a millionth of a squared speed for rounding.
pub spec fn is_slower_by(later: Slowing, earlier: Slowing, loss: F64) -> Bool {
  every strength: Strength {
    later.squared_speed(strength).is_near(earlier.squared_speed(strength) - loss, 1e-6)
  }
}

// A ball that has stopped stays stopped, too.
pub spec fn is_no_faster(later: Slowing, earlier: Slowing, loss: F64) -> Bool {
  every strength: Strength {
    later.squared_speed(strength) <= max(earlier.squared_speed(strength) - loss, 0.0) + 1e-6
  }
}
