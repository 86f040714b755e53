import ./fence { Point, Segment }
import ./layout { Layout }
import ./materials { Materials }
import ./plot { Spot }
import ./rail { Rail }

// All of these are in inches.
pub fn board(x1: Int, y1: Int, x2: Int, y2: Int, bow: Int = 0) -> Rail {
  Rail { start: Spot.at_inches(x1, y1), end: Spot.at_inches(x2, y2), bow: bow * 4 }
}

pub fn segment(x1: Int, y1: Int, x2: Int, y2: Int) -> Segment {
  Segment { from: Point.at(Spot.at_inches(x1, y1)), to: Point.at(Spot.at_inches(x2, y2)) }
}

// This runs 48 inches to the right, and bows up the plan to (left + 24, 38). Its radius is 30,
// since 30² = 24² + 18², so its center is at (left + 24, 68).
pub fn arch(left: Int = 0) -> Rail { board(left, 50, left + 48, 50, bow: 12) }

// A putt of ten feet to the right.
pub fn ten_footer(rails: [Rail]) -> Layout {
  Layout { rails, tee: Spot.at_inches(60, 72), cup: Spot.at_inches(180, 72) }
}

// Generated numbers lean toward zero, so these are scattered over the plot.
fn scattered(n: u16) -> Spot {
  Spot { x: (Int(n) * 389 + 500) % 1153, y: (Int(n) * 233 + 300) % 577 }
}

pub data Tangle { rails: List<(u16, u16, i8)>, tee: u16, cup: u16, materials: Materials }

// Rails that cross and meet at any angle, inside four that go round the plot.
pub fn Tangle.layout(self) -> Layout {
  var rails: List<Rail> = [
    board(0, 0, 288, 0), board(288, 0, 288, 144), board(288, 144, 0, 144), board(0, 144, 0, 0),
  ]
  for (start, end, bow) in @rails {
    if Rail.between(scattered(start), scattered(end), Int(bow) * 3) is some(rail) {
      rails.push(rail)
    }
  }

  rails.truncate(layout.max_rails)
  (tee, cup) = (scattered(@tee +% 1000), scattered(@cup +% 2000))
  Layout { rails, tee, cup, materials: @materials }
}

pub data Clutter { rails: List<(u8, u8, i8)>, tee: u8, cup: u8, materials: Materials }

// One of 16 by 16 places, two inches apart.
fn crowded(n: u8) -> Spot {
  cell = Int(n) * 149 % 256
  Spot.at_inches(100 + cell % 16 * 2, 50 + cell / 16 * 2)
}

// Short, tight rails in a small ring. On so coarse a grid, they often meet or line up exactly.
pub fn Clutter.layout(self) -> Layout {
  var rails: List<Rail> = [board(89, 65, 141, 65, bow: 26), board(141, 65, 89, 65, bow: 26)]
  for (start, end, bow) in @rails {
    if Rail.between(crowded(start), crowded(end), Int(bow)) is some(rail) { rails.push(rail) }
  }

  rails.truncate(7)
  Layout { rails, tee: crowded(@tee +% 100), cup: crowded(@cup +% 200), materials: @materials }
}

// Reads a printed length, such as 4' 7⅝", as inches.
pub fn read_tape(text: Str) -> F64? {
  (first, second) = (try text.strip_suffix(`"`)).cut_text("' ")
  inches = second else return read_inches(first)
  12.0 * F64(try first.to_int()) + try read_inches(inches)
}

fn read_inches(text: Str) -> F64? {
  fractions = [
    ("½", 0.5), ("¼", 0.25), ("¾", 0.75), ("⅛", 0.125), ("⅜", 0.375), ("⅝", 0.625), ("⅞", 0.875),
  ]
  for (sign, fraction) in fractions {
    whole = text.strip_suffix(sign) else continue
    return if whole.is_empty() { fraction } else { F64(try whole.to_int()) + fraction }
  }

  F64(try text.to_int())
}
