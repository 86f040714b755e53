// The putts, as they're drawn on the plan.
import ../rules/materials { ball_radius, cup_radius }
import ../rules/vector { Vector }
import ../state/fan
import ../state/putting
import ../state/workshop
import ./paths

pub view Trails() {
  report = fan.report else return

  <g class="trails" class.stale={fan.is_awaited}>
    for i, trail in report.trails.others key i { <path class="other" d={paths.through(trail)}/> }
    for i, trail in report.trails.widest key i { <path class="widest" d={paths.through(trail)}/> }
  </g>
}

pub view ChosenPutt() {
  roll = putting.roll else return

  <path class="chosen" class.stale={fan.is_awaited} d={paths.through(roll.path())}/>
  if roll.finish is not :drops(_) {
    <circle class="resting" r={ball_radius} transform={paths.moved_to(roll.end())}/>
  }
}

pub view Balls() {
  <path class="balls" d={paths.dots(putting.balls)} stroke-width={2.0 * ball_radius}/>
  if putting.balls_in_cup > 0 {
    // The key starts the ripple again for each ball.
    <g key={putting.balls_in_cup} transform={paths.moved_to(Vector.at(workshop.layout.cup))}>
      <circle class="ripple" r={cup_radius}/>
    </g>
  }
}
