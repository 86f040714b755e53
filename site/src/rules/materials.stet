// What the hole is made of, in figures that a volunteer can measure with a ball and a tape.
import json { Json }
import ./rail { BendLimit }

// These are in inches. The ball and the cup are golf's own, and a rail is as thick as a 2×4.
pub const ball_radius = 0.84
pub const cup_radius = 2.125
pub const rail_thickness = 1.5

// A ball touches a rail when its center is this far from the rail's center line.
pub const contact_distance = ball_radius + rail_thickness / 2.0

pub type Tenths = Decimal(1)
pub type CarpetRoll = Tenths where 3.0 <= it <= 20.0
pub type Rebound = Int where 10 <= it <= 95
pub type CurveLoss = Int where 0 <= it <= 60

pub data Materials {
  carpet_roll: CarpetRoll = 10.0,  // The feet that a ball rolls from 6 ft/s, as off a Stimpmeter.
  rebound: Rebound = 70,  // The percentage of its speed that a ball keeps in a head-on hit.
  curve_loss: CurveLoss = 10,  // The percentage that it loses riding a rail round a quarter turn.
  bend_limit: BendLimit = 24,
}

pub Materials is Json

// What rails are often made of. These limits are only starting points, since boards vary.
pub table TypicalMaterial | title: Str          | bend_limit: BendLimit {
  rubber                  | "Rubber edging"     | 12
  bender_board            | "Bender board"      | 24
  plywood                 | "Laminated plywood" | 36
  kerfed                  | "Kerfed 2×4"        | 60
  composite               | "Composite decking" | 144
}
