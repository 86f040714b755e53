// Measurements, written as they're read from a tape or a protractor.
import ./green { Aim, aims_per_degree, straight_at_cup }
import ./speed { Strength, launch_speed }

const fractions: List<Text> = ["", "⅛", "¼", "⅜", "½", "⅝", "¾", "⅞"]
pub const eighths_per_inch = 8
pub const eighths_per_foot = 12 * eighths_per_inch

pub fn nearest_eighths(inches: F64) -> Size { Int((max(inches, 0.0) * 8.0).round()) }

// Such as 55⅝, or ½.
pub fn mixed_number(eighths: Size) -> Text {
  whole = if 0 < eighths < 8 { "" } else { "{eighths / 8}" }
  "{whole}{fractions[eighths % 8]}"
}

fn in_inches(eighths: Size) -> Text { "{mixed_number(eighths)}\"" }

// Such as 55⅝".
pub fn short(inches: F64) -> Text { in_inches(nearest_eighths(inches)) }

// Such as 4' 7⅝".
pub fn long(inches: F64) -> Text { in_feet(nearest_eighths(inches)) }

pub fn in_feet(eighths: Size) -> Text {
  if eighths < eighths_per_foot { return in_inches(eighths) }
  "{eighths / eighths_per_foot}' {in_inches(eighths % eighths_per_foot)}"
}

// A radius is rounded down, so that one which is just too tight never reads as the limit itself.
pub fn radius(inches: F64) -> Text { long((inches * 8.0).floor() / 8.0) }

// The angle that this many aims cover.
pub fn degrees(aims: Int) -> Text { "{F64(aims) / F64(aims_per_degree)}°" }

pub fn turn(aim: Aim) -> Text {
  steps = aim - straight_at_cup
  if steps == 0 { return "straight" }
  "{degrees(steps.abs())} {if steps < 0 { "left" } else { "right" }}"
}

pub fn aim(aim: Aim) -> Text {
  "{turn(aim)} {if aim == straight_at_cup { "at" } else { "of" }} the cup"
}

pub fn speed(inches_a_second: F64) -> Text { "{(inches_a_second / 12.0).round_to(1)} ft/s" }

pub fn strength(strength: Strength) -> Text { speed(launch_speed(strength)) }
