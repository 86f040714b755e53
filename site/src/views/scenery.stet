// The parts of a plan that are the same on the screen and on paper.
import ../rules/arc { Arc }
import ../rules/layout { Layout, rail_letter }
import ../rules/materials { ball_radius, cup_radius, rail_thickness }
import ../rules/plot { Spot, depth_inches, width_inches }
import ../rules/vector { Vector }
import ./paths

// There's room round the plot for its rulers, in inches.
pub const margin = 9

pub const view_width = width_inches + 2 * margin
pub const view_box = "{-margin} {-margin} {view_width} {depth_inches + 2 * margin}"

pub view Ground() {
  <g class="ground" aria-hidden="true">
    <rect width={width_inches} height={depth_inches}/>
    for x in 0..=width_inches by 12 {
      <path d="M{x} -1.5V{depth_inches}"/>
      if x % 24 == 0 { <text x={x} y="-4.2">"{x / 12}'"</text> }
    }
    for y in 0..=depth_inches by 12 {
      <path d="M-1.5 {y}H{width_inches}"/>
      if y % 24 == 0 and y > 0 { <text x="-5" y={y}>"{y / 12}'"</text> }
    }
  </g>
}

pub view Rails(layout: Layout) {
  live arcs = layout.rails.map(rail => Arc(rail))
  live unbuildable = layout.unbuildable()

  <path class="rail-edges" d={@arcs.map(paths.along).join("")}/>
  for i, arc in @arcs key i {
    <g class="rail" class.unbuildable={@unbuildable.has(i)}>
      <path class="board" d={paths.along(arc)} stroke-width={rail_thickness}/>
      if @unbuildable.has(i) {
        <path class="hazard" d={paths.along(arc)} stroke-width={rail_thickness}/>
      }
      <text transform={paths.moved_to(arc.point_at(0.5) + arc.forward.left() * 6.0)}>
        {rail_letter(i)}
      </text>
    </g>
  }
}

pub view Tee(spot: Spot) {
  <g class="tee" transform={paths.moved_to(Vector.at(spot))}>
    <rect x="-4" y="-4" width="8" height="8" rx="1.4"/>
    <circle r={ball_radius}/>
  </g>
}

pub view Cup(spot: Spot) {
  <g class="cup" transform={paths.moved_to(Vector.at(spot))}>
    <circle r={cup_radius}/>
    <path class="flag" d="M0 -14l8 2.6l-8 2.6z"/>
    <path class="pole" d="M0 0V-14"/>
  </g>
}
