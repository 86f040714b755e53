// The figures that a volunteer can type, and what each allows.
import ./plot { depth_inches, width_inches }

// How finely a figure is entered, as the `parts` that make one. `step` is for its field's arrows.
pub table Grain | parts: F64? | step: Str {
  whole         | 1.0         | "1"
  eighths       | 8.0         | "0.125"
  tenths        | 10.0        | "0.1"
  cents         | 100.0       | "0.01"
  free          | none        | "any"
}

pub table Figure | label: Str        | least: Int    | most: F64         | grain: Grain {
  carpet_roll    | "Carpet roll"     | 3             | 20.0              | :tenths
  rebound        | "Rail rebound"    | 10            | 95.0              | :whole
  curve_loss     | "Rail drag"       | 0             | 60.0              | :whole
  bend_limit     | "Tightest bend"   | 1             | 600.0             | :whole
  from_left      | "From left"       | 0             | F64(width_inches) | :free
  from_top       | "From top"        | 0             | F64(depth_inches) | :free
  bow            | "Bow"             | -width_inches | F64(width_inches) | :free
  board_length   | "Board length"    | 4             | 24.0              | :whole
  price          | "Price per board" | 0             | 999.99            | :cents
  end_trim       | "End trim"        | 0             | 6.0               | :whole
  kerf           | "Saw kerf"        | 0             | 0.5               | :eighths
  spare          | "Spare"           | 0             | 6.0               | :whole
}

pub fn Figure.read(self, typed: Str) -> F64? {
  claim if result is some(number) { F64(@least) <= number <= @most }

  number = try typed.to_float()
  if @grain.parts is some(parts) and (number * parts).round() / parts != number { return none }
  if F64(@least) <= number <= @most { number } else { none }
}

pub fn Figure.advice(self) -> Text {
  match self {
    :carpet_roll => "Enter from {@least} to {@most} feet, to one decimal place."
    :rebound | :curve_loss | :bend_limit => "Enter a whole number from {@least} to {@most}."
    :from_left | :from_top | :bow => "Enter from {@least} to {@most} inches."
    :board_length => "Enter from {@least} to {@most} whole feet."
    :price => "Enter from ${@least} to ${@most}, in whole cents."
    :kerf => "Enter from 0 to ½ inch in eighths: 0, 0.125, 0.25, 0.375 or 0.5."
    :end_trim | :spare => "Enter from {@least} to {@most} whole inches."
  }
}
