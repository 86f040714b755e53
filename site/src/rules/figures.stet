// The figures that a volunteer can type, and what each allows.
import unicode
import ./plot { depth_inches, width_inches }

// How finely a figure is entered, as the `parts` that make one.
pub table Grain | parts: F64? {
  whole         | 1.0
  eighths       | 8.0
  tenths        | 10.0
  cents         | 100.0
  free          | none
}

// The mark that may be typed before a number, or after it.
pub table Unit | before: Str | after: Str {
  dollars      | "$"         | ""
  percent      | ""          | "%"
  inches       | ""          | `"`
  feet         | ""          | "'"
}

pub table Figure | label: Str        | least: Int    | most: F64         | grain: Grain | unit: Unit {
  carpet_roll    | "Carpet roll"     | 3             | 20.0              | :tenths      | :feet
  rebound        | "Rail rebound"    | 10            | 95.0              | :whole       | :percent
  curve_loss     | "Rail drag"       | 0             | 60.0              | :whole       | :percent
  bend_limit     | "Tightest bend"   | 1             | 600.0             | :whole       | :inches
  from_left      | "From left"       | 0             | F64(width_inches) | :free        | :inches
  from_top       | "From top"        | 0             | F64(depth_inches) | :free        | :inches
  bow            | "Bow"             | -width_inches | F64(width_inches) | :free        | :inches
  board_length   | "Board length"    | 4             | 24.0              | :whole       | :feet
  price          | "Price per board" | 0             | 999.99            | :cents       | :dollars
  end_trim       | "End trim"        | 0             | 6.0               | :whole       | :inches
  kerf           | "Saw kerf"        | 0             | 0.5               | :eighths     | :inches
  spare          | "Spare"           | 0             | 6.0               | :whole       | :inches
}

pub fn Figure.read(self, typed: Str) -> F64? {
  claim if result is some(number) { F64(@least) <= number <= @most }

  unmarked = unicode.trim(typed).trim_prefix(@unit.before).trim_suffix(@unit.after)
  numeral = unicode.trim(unmarked)

  // `to_float` would also take an exponent, as in 1e2.
  if not numeral.bytes.all(byte => byte is '0'..='9' | '.' | '-' | '+') { return none }
  @allowed(try numeral.to_float())
}

// The figure that's this many steps above what's typed. One that has no grain steps by an inch.
pub fn Figure.stepped(self, typed: Str, steps: F64) -> F64? {
  claim if result is some(number) { F64(@least) <= number <= @most }

  from = try @read(typed)
  parts = @grain.parts else return @allowed(from + steps)
  @allowed(((from * parts).round() + steps) / parts)
}

fn Figure.allowed(self, number: F64) -> F64? {
  if @grain.parts is some(parts) and (number * parts).round() / parts != number { return none }
  if F64(@least) <= number <= @most { number } else { none }
}

pub fn Figure.advice(self) -> Text {
  match self {
    :carpet_roll => "Enter from {@least} to {@most} feet, to one decimal place."
    :rebound | :curve_loss | :bend_limit => "Enter a whole number from {@least} to {@most}."
    :from_left | :from_top | :bow => "Enter from {@least} to {@most} inches."
    :board_length => "Enter from {@least} to {@most} whole feet."
    :price => "Enter from ${@least} to ${@most}, in whole cents."
    :kerf => "Enter from 0 to ½ inch in eighths: 0, 0.125, 0.25, 0.375 or 0.5."
    :end_trim | :spare => "Enter from {@least} to {@most} whole inches."
  }
}
