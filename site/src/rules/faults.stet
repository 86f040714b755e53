// What can be wrong with a hole, and the words for it, on the page and on paper.
import ./carpet { Carpet }
import ./layout { Layout, Obstruction, rail_letter }
import ./rail { BendLimit }
import ./reach

pub type Fault =
  | unbuildable(rails: List<Int>, bend_limit: BendLimit)
  | not_playable(Obstruction)
  | shut_off
  | gap

// Every fault but a gap, in the order that they're told. The lumber order names a hole for these.
pub fn serious(layout: Layout) -> List<Fault> {
  var found = List<Fault>()
  too_tight = layout.unbuildable()
  if not too_tight.is_empty() {
    found.push(:unbuildable(too_tight, layout.materials.bend_limit))
  }

  if layout.obstruction() is some(obstruction) { found.push(:not_playable(obstruction)) }
  if reach.is_shut_off(layout) { found.push(:shut_off) }
  found
}

// `carpet` is the layout's own, which is too slow to lay twice for each frame of a drag.
pub fn all(layout: Layout, carpet: Carpet) -> List<Fault> {
  if carpet.is_enclosed() { serious(layout) } else { serious(layout) + [Fault.gap] }
}

pub table Fault.title(self) -> Str {
  :unbuildable(_, _) => "Unbuildable"
  :not_playable(_)   => "Not playable"
  :shut_off          => "The cup is shut off"
  :gap               => "There's a gap in the rails"
}

pub fn Fault.detail(self) -> Text {
  match self {
    :unbuildable(rails, bend_limit) => {
      letters = rails.map(rail_letter).join(", ")
      subject = if rails.size == 1 { "Rail {letters} is" } else { "Rails {letters} are" }
      "{subject} bent tighter than a {bend_limit}-inch radius."
    }
    :not_playable(:tee_on_rail) =>
      "The ball doesn't fit on the tee. Move the tee away from the rail."
    :not_playable(:cup_by_rail) =>
      "The cup is too close to a rail. Leave room for a ball between them."
    :not_playable(:tee_in_cup) => "The tee is in the cup. Move them apart."
    :shut_off => "No ball can get to it from the tee."
    :gap => "A ball that leaves the plot is a miss."
  }
}

// The fault as it's told within a paragraph. There, a cup that's shut off needs only its title.
pub fn Fault.in_brief(self) -> Text {
  if self is :shut_off { "{@title()}." } else { "{@title()}. {@detail()}" }
}

// This takes the place of a rating's advice, since no putt could do better.
pub const shut_off_advice = "Move the cup or the tee, or open a way between them."
