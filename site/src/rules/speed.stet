// Speeds are in inches a second. They're mostly kept squared, since the carpet takes the same
// amount off the square in every inch.
import ./materials { Materials }

// The fan has 25 strengths, from 4 to 16 feet a second.
pub const strength_count = 25
pub const hardest: Strength = strength_count - 1

pub type Strength = Int where 0 <= it < strength_count

pub fn launch_speed(strength: Strength) -> F64 { F64(48 + 6 * strength) }

const ramp_speed = 72.0

// How much the carpet takes off a ball's squared speed in an inch.
pub fn carpet_drag(materials: Materials) -> F64 {
  claim 20.0 <= result <= 150.0

  // A ball that comes off the ramp stops after the distance that was entered, in tenths of a foot.
  claim (result * 1.2 * F64(materials.carpet_roll.units)).is_near(72.0 * 72.0, 1e-6)

  inches_rolled = F64(materials.carpet_roll.units) * 12.0 / 10.0
  ramp_speed * ramp_speed / inches_rolled
}

// All that has slowed a ball since the tee. One value serves for every strength.
pub data Slowing { share_kept: F64 = 1.0, lost: F64 = 0.0 }
  where 0.0 <= share_kept <= 1.0 and 0.0 <= lost <= 1e9

// This is negative if a putt of this strength stops before it gets here.
pub fn Slowing.squared_speed(self, strength: Strength) -> F64 {
  launch_speed(strength) * launch_speed(strength) * @share_kept - @lost
}

pub fn Slowing.distance_to_rest(self, strength: Strength, drag: F64) -> F64 {
  proved require 20.0 <= drag <= 150.0

  claim 0.0 <= result <= 2000.0

  max(@squared_speed(strength), 0.0) / drag
}

pub fn Slowing.after_roll(self, distance: F64, drag: F64) -> Slowing {
  Slowing { ..self, lost: @lost + distance * drag }
}

pub fn Slowing.after_bounce(self, speed_kept: F64) -> Slowing {
  factor = speed_kept * speed_kept
  Slowing { share_kept: @share_kept * factor, lost: @lost * factor }
}
