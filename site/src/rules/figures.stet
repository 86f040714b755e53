// The figures that a volunteer can type, and what each allows.
import ./plot { depth_inches, width_inches }

// How finely a figure is entered. `step` is for its field's arrows.
pub table Grain | places: Int? | step: Str {
  whole         | 0            | "1"
  tenths        | 1            | "0.1"
  free          | none         | "any"
}

pub table Figure | label: Str      | least: Int    | most: Int    | grain: Grain {
  carpet_roll    | "Carpet roll"   | 3             | 20           | :tenths
  rebound        | "Rail rebound"  | 10            | 95           | :whole
  curve_loss     | "Rail drag"     | 0             | 60           | :whole
  bend_limit     | "Tightest bend" | 1             | 600          | :whole
  from_left      | "From left"     | 0             | width_inches | :free
  from_top       | "From top"      | 0             | depth_inches | :free
  bow            | "Bow"           | -width_inches | width_inches | :free
}

pub fn Figure.read(self, typed: Str) -> F64? {
  claim if result is some(number) { F64(@least) <= number <= F64(@most) }

  number = try typed.to_float()
  if @grain.places is some(places) and number.round_to(places) != number { return none }
  if F64(@least) <= number <= F64(@most) { number } else { none }
}

pub fn Figure.advice(self) -> Text {
  match self {
    :carpet_roll => "Enter from {@least} to {@most} feet, to one decimal place."
    :rebound | :curve_loss | :bend_limit => "Enter a whole number from {@least} to {@most}."
    :from_left | :from_top | :bow => "Enter from {@least} to {@most} inches."
  }
}
