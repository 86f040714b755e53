import ./green { Green }
import ./helpers { Tangle, board, read_tape, ten_footer }
import ./lumber { Supply }
import ./materials { Materials }
import ./rail { Rail }
import ./vector { Vector }

// The second rail has a radius of 30 inches.
fn hook() -> Layout {
  rails = [board(10, 20, 100, 20), board(100, 20, 100, 68, bow: -12)]
  Layout { ..ten_footer(rails), materials: Materials { bend_limit: 36 } }
}

test "the cut list has the length along each bend" {
  [straight, bent] = cut_list(hook()) else panic("there are two rails")
  expect straight.length == `7' 6"`
    and straight.radius == "straight"
    and not straight.is_unbuildable
  expect bent == Cut {
    rail: "B",
    stakes: "2 to 3",
    length: `4' 7⅝"`,
    span: `4' 0"`,
    bow: `12"`,
    radius: `2' 6"`,
    is_unbuildable: true,
  }

  expect total_length(hook()) == `12' 1⅝"`
}

test "a curve has an offset every so often, and says which side they're on" {
  [curve] = curves(hook()) else panic("one rail is curved")
  expect curve.directions == "Walk from stake 2 to stake 3, and measure to your right."
  expect curve.stations[0].along == `6"` and curve.stations[6].along == `3' 6"`

  // Each is √(30² - d²) - 18, at d inches from the middle.
  offsets = curve.stations.map(station => station.offset)
  expect offsets == [`6"`, `9½"`, `11⅜"`, `12"`, `11⅜"`, `9½"`, `6"`]
}

expect places(hook()).last() == Place { name: "Stake 3", from_left: `8' 4"`, from_top: `5' 8"` }

fn stations_of(rail: Rail) -> List<Text> {
  curves(ten_footer([rail]))[0].stations.map(station => "{station.along} {station.offset}")
}

test "a short rail has a station at every inch, or at every third" {
  // The radii are 5 and 10 inches, so the offsets are √(5² - d²) - 3 and √(10² - d²) - 6.
  expect stations_of(board(10, 20, 18, 20, bow: 2))
    == [`1" 1"`, `2" 1⅝"`, `3" 1⅞"`, `4" 2"`, `5" 1⅞"`, `6" 1⅝"`, `7" 1"`]
  expect stations_of(board(10, 20, 26, 20, bow: -4))
    == [`3" 2⅝"`, `6" 3¾"`, `9" 4"`, `1' 0" 3⅛"`, `1' 3" 1⅛"`]
}

// The string's length is in quarter inches.
fn first_station(string: plot.Across) -> F64? {
  rail = Rail { start: Spot { x: 0, y: 9 }, end: Spot { x: string, y: 9 }, bow: 4 }
  read_tape(curves(ten_footer([rail]))[0].stations[0].along)
}

test "the stations get further apart at strings of one, three and eight feet" {
  expect [12, 47, 48, 143, 144, 383, 384].filter_map(string => first_station(string))
    == [1.0, 1.0, 3.0, 3.0, 6.0, 6.0, 12.0]
}

// From here on, a crew builds the hole from the printed words alone.

const sixteenth = 1.0 / 16.0 + 1e-4

fn find_place(sheet: [Place], name: Str) -> Vector? {
  found = try sheet.first_where(it => it.name == name)
  Vector { x: try read_tape(found.from_left), y: try read_tape(found.from_top) }
}

// Returns the first stake, a peg at each offset, and the last stake.
fn peg_out(sheet: [Place], curve: Curve) -> List<Vector>? {
  words = curve.directions.replace(",", "").replace(".", "")
  ["Walk", "from", "stake", first, "to", "stake", last, "and", "measure", "to", "your", hand] =
    words.words().list() else return none
  (from, to) = (try find_place(sheet, "Stake {first}"), try find_place(sheet, "Stake {last}"))
  ahead = (to - from).unit()

  // Someone who walks away from the plot's left edge has its top edge on their left.
  aside = match hand {
    "left" => Vector { x: ahead.y, y: -ahead.x }
    "right" => Vector { x: -ahead.y, y: ahead.x }
    else => return none
  }

  var pegs: List<Vector> = [from]
  for station in curve.stations {
    pegs.push(
      from + ahead * (try read_tape(station.along)) + aside * (try read_tape(station.offset))
    )
  }

  pegs + [to]
}

// Measures a rail as a wheel would, with no formula for its length.
fn paced_length(arc: Arc) -> F64 {
  points = List.filled_by(2001, i => arc.point_at(F64(i) / 2000.0))
  List.filled_by(2000, i => (points[i + 1] - points[i]).length()).sum()
}

fn expect_true_cut(layout: Layout, rail: Rail, cut: Cut) {
  (first, last) = cut.stakes.cut_text(" to ")
  (from, to) = (Vector.at(rail.start), Vector.at(rail.end))
  expect find_place(places(layout), "Stake {first}") == from
  expect find_place(places(layout), "Stake {last else ""}") == to

  (span, bow) = ((to - from).length(), F64(rail.bow.abs()) / 4.0)
  expect read_tape(cut.length) is some(length)
    and length.is_near(paced_length(Arc(rail)), sixteenth)
  expect read_tape(cut.span) is some(string) and string.is_near(span, sixteenth)
  expect read_tape(cut.bow) == bow
  expect (cut.radius == "straight") == (rail.bow == 0)
  if rail.bow == 0 { return }

  radius = read_tape(cut.radius) else panic("a bent rail has a radius")
  expect -1e-9 < span * span / (8.0 * bow) + bow / 2.0 - radius < 0.125
  expect cut.is_unbuildable == (radius < F64(layout.materials.bend_limit))
}

// The pegs go from one end of the rail to the other, along a wall that the ball was played against.
fn expect_true_pegs(green: Green, rail: Rail, pegs: [Vector]) {
  arc = Arc(rail)
  expect pegs.size >= 4 and pegs.first() == arc.start and pegs.last() == arc.end
  expect pegs.all(peg => arc.distance_to(peg) <= sixteenth)
  expect green.walls.any(wall => pegs.all(peg => wall.arc.distance_to(peg) <= sixteenth))
  for i in 1..pegs.size {
    expect 0.0 < (pegs[i] - pegs[i - 1]).dot(arc.forward) <= min(arc.span / 3.0, 12.0) + 1e-9
  }
}

fn build_from_sheet(layout: Layout, green: Green) {
  (sheet, cuts, bends) = (places(layout), cut_list(layout), curves(layout))
  expect find_place(sheet, "Tee") == Vector.at(green.tee) and find_place(sheet, "Cup") == green.cup
  expect bends.size == layout.rails.count(rail => rail.bow != 0)
  expect read_tape(total_length(layout)) is some(total)
    and total.is_near(green.walls.sum(wall => paced_length(wall.arc)), sixteenth + 0.002)
  for i, rail in layout.rails {
    expect_true_cut(layout, rail, cuts[i])
    if rail.bow == 0 { continue }

    curve = bends.first_where(it => it.rail == cuts[i].rail) else panic("a bent rail has offsets")
    expect_true_pegs(green, rail, peg_out(sheet, curve) else panic("the sheet can be read"))
  }
}

test "a crew that follows the sheet builds the hole that was played" (tangle: Tangle) {
  build_from_sheet(tangle.layout(), Green.of(tangle.layout()) else return)
}

test "that goes for a rail of each size, facing any way, from nearly flat to half a circle" {
  size = each(12, 13, 30, 47, 48, 49, 100, 143, 144, 145, 383, 384, 385)
  for (across, down) in [(size, 0), (0, size), (size, 1), (size, size), (size, -size / 3)] {
    straight = Rail { start: Spot { x: 600, y: 150 }, end: Spot { x: 600 + across, y: 150 + down } }
    for bow in [1, -1, size / 5, -size / 5, size, -size] {
      for rail in [straight.with_bow(bow), straight.with_bow(bow).reversed()] {
        layout = Layout { ..ten_footer([rail]), cup: Spot.at_inches(20, 72) }
        build_from_sheet(layout, try Green.of(layout))
      }
    }
  }
}

// The pieces are laid end to end from the rail's first stake.
fn expect_true_splices(rail: Rail, cut: Cut, makeup: Makeup) {
  (arc, lengths) = (Arc(rail), makeup.pieces.map(piece => F64(piece.length) / 8.0))
  expect read_tape(cut.length) is some(length) and length <= lengths.sum()
  expect makeup.rail == cut.rail and makeup.splices.size == lengths.size - 1
  printed = makeup.splice_phrases().join(", ")
  expect (printed == "None") == (lengths.size == 1)
  (distances, some(stake)) = printed.cut_text(" from stake ") else return
  expect stake == cut.stakes.cut_text(" to ").0
  for i, splice in makeup.splices {
    laid = lengths[..i + 1].sum()
    expect read_tape(distances.split_text(", ").list()[i]) == laid and laid < arc.length()

    // On a circle, a length of rail has a string of 2r sin(length / 2r).
    string = arc.circle.map(it => 2.0 * it.radius * (laid / (2.0 * it.radius)).sin()) else laid
    expect arc.distance_to(splice.place) < 1e-6
    expect (splice.place - arc.start).length().is_near(string, 1e-6)
    expect arc.distance_to(splice.place + splice.across).is_near(1.0, 1e-6)
  }
}

test "each splice is given and marked where two pieces meet" (
  tangle: Tangle,
  supply: Supply,
  figures: Lumber,
) {
  layout = tangle.layout()
  (cuts, lumber) = (cut_list(layout), figures.with_supply(layout.materials.bend_limit, supply))
  for i, makeup in makeups(0, layout, lumber) {
    expect_true_splices(layout.rails[i], cuts[i], makeup)
  }
}
