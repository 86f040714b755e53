// The figures that a volunteer can type. All that a field shows and allows is here.
import unicode
import ./plot { depth_inches, quarters_per_inch, width_inches }
import ./tape { eighths_per_inch }

// A figure is kept as a whole count of its grain, and `per_unit` of those make one of its unit. An
// entry that's between two counts is refused, unless `is_rounded`. It's shown to `places` decimals,
// or to as many as it needs. The first two differ only in whether a refusal names the unit.
table Grain    | per_unit: Int     | is_rounded: Bool | places: Int? {
  whole_units  | 1                 | false            | none
  whole_number | 1                 | false            | none
  quarters     | quarters_per_inch | true             | none
  eighths      | eighths_per_inch  | false            | none
  tenths       | 10                | false            | 1
  cents        | 100               | false            | 2
}

// A field shows the `symbol`, and takes a number that's typed with the mark `before` or `after` it.
pub table Unit | symbol: Str | before: Str | after: Str {
  dollars      | "$"         | "$"         | ""
  percent      | "%"         | ""          | "%"
  inches       | "in"        | ""          | `"`
  feet         | "ft"        | ""          | "'"
}

pub table Figure | label: Str        | least: Int    | most: F64         | grain: Grain  | unit: Unit {
  carpet_roll    | "Carpet roll"     | 3             | 20.0              | :tenths       | :feet
  rebound        | "Rail rebound"    | 10            | 95.0              | :whole_number | :percent
  curve_loss     | "Rail drag"       | 0             | 60.0              | :whole_number | :percent
  bend_limit     | "Tightest bend"   | 1             | 600.0             | :whole_number | :inches
  from_left      | "From left"       | 0             | F64(width_inches) | :quarters     | :inches
  from_top       | "From top"        | 0             | F64(depth_inches) | :quarters     | :inches
  bow            | "Bow"             | -width_inches | F64(width_inches) | :quarters     | :inches
  board_length   | "Board length"    | 4             | 24.0              | :whole_units  | :feet
  price          | "Price per board" | 0             | 999.99            | :cents        | :dollars
  end_trim       | "End trim"        | 0             | 6.0               | :whole_units  | :inches
  kerf           | "Saw kerf"        | 0             | 0.5               | :eighths      | :inches
  spare          | "Spare"           | 0             | 6.0               | :whole_units  | :inches
}

// These are too long to be a column of that table.
pub table Figure.hint(self) -> Str? {
  :carpet_roll => "How far a ball runs off a ramp that's 10 inches high"
  :rebound     => "The speed that it keeps after a head-on hit"
  :curve_loss  => "The speed that it loses riding round a quarter turn"
  :bend_limit  => "The smallest radius. Try an offcut before you buy."
  :end_trim    => "Off each end, with its saw cut"
  :kerf        => "What a cut takes away. ⅛ is 0.125."
  :spare       => "Left on each rail for fitting its joints"
  else         => none
}

// The count that's nearest to a number, such as 950 cents for 9.5 dollars.
pub fn Figure.count_of(self, number: F64) -> Int { Int((number * F64(@grain.per_unit)).round()) }

// A count as its field shows it, such as 9.50 for 950 cents.
pub fn Figure.shown(self, count: Int) -> Text {
  number = F64(count) / F64(@grain.per_unit)
  if @grain.places is some(places) { number.to_fixed(places) } else { "{number}" }
}

pub fn Figure.read(self, typed: Str) -> F64? {
  claim if result is some(number) { F64(@least) <= number <= @most }

  unmarked = unicode.trim(typed).trim_prefix(@unit.before).trim_suffix(@unit.after)
  numeral = unicode.trim(unmarked)

  // `to_float` would also take an exponent, as in 1e2.
  if not numeral.bytes.all(byte => byte is '0'..='9' | '.' | '-' | '+') { return none }
  @allowed(try numeral.to_float())
}

// The figure that's this many steps above what's typed. A step is one of its grain, except that a
// figure that's rounded steps by a whole unit.
pub fn Figure.stepped(self, typed: Str, steps: F64) -> F64? {
  claim if result is some(number) { F64(@least) <= number <= @most }

  from = try @read(typed)
  if @grain.is_rounded { return @allowed(from + steps) }
  @allowed((F64(@count_of(from)) + steps) / F64(@grain.per_unit))
}

fn Figure.allowed(self, number: F64) -> F64? {
  if not (F64(@least) <= number <= @most) { return none }
  is_exact = F64(@count_of(number)) / F64(@grain.per_unit) == number
  if is_exact or @grain.is_rounded { number } else { none }
}

// What a refusal tells the volunteer.
pub fn Figure.advice(self) -> Text {
  range = "from {@unit.before}{@least} to {@unit.before}{@most}"
  match @grain {
    :whole_units => "Enter {range} whole {@unit.name}."
    :whole_number => "Enter a whole number {range}."
    :quarters => "Enter {range} {@unit.name}."
    :tenths => "Enter {range} {@unit.name}, to one decimal place."
    :cents => "Enter {range}, in whole cents."

    // A tape's fractions can't be typed, so each is given as a decimal.
    :eighths => {
      (first, last) = (@count_of(F64(@least)), @count_of(@most))
      others = List.filled_by(last - first, i => @shown(first + i)).join(", ")
      "Enter from {@least} to {tape.mixed_number(last)} inch in eighths: {others} or {@shown(last)}."
    }
  }
}
