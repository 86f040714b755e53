import json { Json }
import ./arc { Arc }
import ./materials { Materials, ball_radius, contact_distance, cup_radius }
import ./plot { Spot }
import ./rail { Rail, keeps_what_it_can, left_to_right }
import ./vector { Vector }

// Each rail is marked with a letter, on the plan and on the lumber.
pub const max_rails = 26

pub fn rail_letter(index: Int) -> Text { "{Char(Int('A') + index)}" }

// Everything that decides how a hole plays.
pub data Layout { rails: List<Rail>, tee: Spot, cup: Spot, materials: Materials = Materials {} }
  where rails.size <= max_rails

pub Layout is Json

// The positions in `rails` of those that the material won't bend to.
pub fn Layout.unbuildable(self) -> List<Int> {
  claim every i, rail in @rails { result.has(i) == rail.is_too_tight(@materials.bend_limit) }
  claim every i in result { 0 <= i < @rails.size }

  var found = List<Int>()
  for i, rail in @rails {
    if rail.is_too_tight(@materials.bend_limit) { found.push(i) }
  }

  found
}

// A reason that no putt can be played.
pub type Obstruction = tee_on_rail | cup_by_rail | tee_in_cup

pub fn Layout.obstruction(self) -> Obstruction? {
  (tee, cup) = (Vector.at(@tee), Vector.at(@cup))
  if @has_rail_within(contact_distance, tee) { return :tee_on_rail }

  // This leaves room for a ball on the rim, so none ever bounces while it's over the cup.
  if @has_rail_within(contact_distance + cup_radius, cup) { return :cup_by_rail }
  if (cup - tee).length() < cup_radius + ball_radius { return :tee_in_cup }
  none
}

fn Layout.has_rail_within(self, distance: F64, point: Vector) -> Bool {
  @rails.any(rail => Arc(left_to_right(rail)).distance_to(point) < distance)
}

// It doesn't matter in what order, or from which end, the rails were drawn.
pub proof fn redrawing_changes_no_obstruction(a: Layout, b: Layout) {
  require a.tee == b.tee and a.cup == b.cup and has_boards_of(a, b) and has_boards_of(b, a)

  claim if a.obstruction() returns first and b.obstruction() returns second { first == second }
}

spec fn has_boards_of(a: Layout, b: Layout) -> Bool {
  every rail in b.rails {
    any other in a.rails { other == rail or other == rail.reversed() }
  }
}

// Flattens each unbuildable rail just enough.
pub fn Layout.eased(self) -> Layout {
  claim every rail in result.rails { not rail.is_too_tight(result.materials.bend_limit) }
  claim result == Layout { ..self, rails: result.rails } and result.rails.size == @rails.size
  claim every i, rail in @rails {
    keeps_what_it_can(result.rails[i], rail, @materials.bend_limit)
  }

  // A rail that wasn't marked is left as the volunteer drew it.
  claim every i, rail in @rails {
    rail.is_too_tight(@materials.bend_limit) or result.rails[i] == rail
  }

  Layout { ..self, rails: @rails.map(rail => rail.eased(@materials.bend_limit)) }
}
