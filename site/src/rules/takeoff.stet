// The figures that the builders work from. All of them are to a rail's center line.
import fields
import ./arc { Arc }
import ./handles { Handle, stakes }
import ./layout { Layout, rail_letter }
import ./lumber { Lumber }
import ./pieces { Piece }
import ./plot { Spot }
import ./tape
import ./vector { Vector, inches }

pub data Cut {
  rail: Text,
  stakes: Text,
  length: Text,
  span: Text,
  bow: Text,
  radius: Text,
  is_unbuildable: Bool,
}

pub Cut is fields.Fields

pub fn cut_list(layout: Layout) -> List<Cut> {
  claim result.size == layout.rails.size
  claim every i, rail in layout.rails {
    result[i].is_unbuildable == rail.is_too_tight(layout.materials.bend_limit)
  }

  List.filled_by(layout.rails.size, i => {
    rail = layout.rails[i]
    arc = Arc(rail)
    Cut {
      rail: rail_letter(i),
      stakes: "{stake_number(layout, rail.start)} to {stake_number(layout, rail.end)}",
      length: tape.in_feet(pieces.cut_length(rail)),
      span: tape.long(arc.span),
      bow: tape.short(arc.bow.abs()),
      radius: if arc.circle is some(circle) { tape.radius(circle.radius) } else { "straight" },
      is_unbuildable: rail.is_too_tight(layout.materials.bend_limit),
    }
  })
}

// This is rounded once, so it may not be quite the sum of the cut lengths.
pub fn total_length(layout: Layout) -> Text {
  tape.long(layout.rails.sum(rail => Arc(rail).length()))
}

// A rail's pieces and splices are both in order from its first stake.
pub data Makeup { rail: Text, first_stake: Int, pieces: List<Piece>, splices: List<Splice> }
pub Makeup is fields.Fields

// Where two pieces meet. `distance` is along the rail, in eighths of an inch like the pieces.
// `place` is on the plan, and `across` is a direction that's square to the rail there.
pub data Splice { distance: Size, place: Vector, across: Vector }

// What each rail is made of, for the hole that's at position `hole`.
pub fn makeups(hole: Size, layout: Layout, lumber: Lumber) -> List<Makeup> {
  List.filled_by(layout.rails.size, i => {
    rail = layout.rails[i]
    parts = pieces.of_rail(hole, layout, i, lumber)
    Makeup {
      rail: rail_letter(i),
      first_stake: stake_number(layout, rail.start),
      pieces: parts,
      splices: pieces.splices(parts).map(distance => splice_at(Arc(rail), distance)),
    }
  })
}

fn splice_at(arc: Arc, distance: Size) -> Splice {
  place = arc.point_at(F64(distance) / F64(tape.eighths_per_inch) / arc.length())
  circle = arc.circle else return Splice { distance, place, across: arc.forward.left() }
  Splice { distance, place, across: (place - circle.center).unit() }
}

// How the sheet gives the splices, in phrases that each have to stay on one line.
pub fn Makeup.splice_phrases(self) -> List<Text> {
  var phrases = @splices.map(splice => tape.in_feet(splice.distance))
  last = phrases.pop() else return ["None"]
  phrases + ["{last} from stake {@first_stake}"]
}

fn stake_number(layout: Layout, spot: Spot) -> Int {
  claim stakes(layout).get(result - 1) == spot

  1 + (stakes(layout).find(spot) else panic("every rail ends at a stake"))
}

pub data Place { name: Text, from_left: Text, from_top: Text }
pub Place is fields.Fields

pub fn places(layout: Layout) -> List<Place> {
  var found: List<Place> = [place(:tee, layout.tee), place(:cup, layout.cup)]
  for i, spot in stakes(layout) { found.push(place(:stake(i), spot)) }
  found
}

fn place(handle: Handle, spot: Spot) -> Place {
  Place {
    name: handle.title(),
    from_left: tape.long(inches(spot.x)),
    from_top: tape.long(inches(spot.y)),
  }
}

// The rail is `offset` from its string, at `along` from the first stake.
pub data Station { along: Text, offset: Text }
pub data Curve { rail: Text, directions: Text, stations: List<Station> }

pub fn curves(layout: Layout) -> List<Curve> {
  var found = List<Curve>()
  for i, rail in layout.rails {
    if rail.bow == 0 { continue }
    (from, to) = (stake_number(layout, rail.start), stake_number(layout, rail.end))
    side = if rail.bow > 0 { "left" } else { "right" }
    directions = "Walk from stake {from} to stake {to}, and measure to your {side}."
    found.push(Curve { rail: rail_letter(i), directions, stations: stations(Arc(rail)) })
  }

  found
}

// A shorter rail gets closer stations, so that it has enough to bend a board to. These are in
// inches.
table station_spacing(span: Int) -> Int {
  0..=11  => 1
  12..=35 => 3
  36..=95 => 6
  else    => 12
}

// The inches along a string at which its rail's offset is given.
fn station_distances(span: F64) -> List<Int> {
  require 3.0 <= span <= 1000.0

  // They're evenly spaced, at most a foot apart, and go on to the last that fits on the string.
  claim result.size >= 2 and 1 <= result[0] <= 12
  claim every i in 1..result.size { result[i] == result[i - 1] + result[0] }
  claim result.last() is some(last) and last < Int(span.ceil()) <= last + result[0]

  spacing = station_spacing(Int(span))
  List.filled_by((Int(span.ceil()) - 1) / spacing, i => (i + 1) * spacing)
}

fn stations(arc: Arc) -> List<Station> {
  station_distances(arc.span).map(along => Station {
    along: tape.long(F64(along)),
    offset: tape.short(arc.offset_at(F64(along))),
  })
}
