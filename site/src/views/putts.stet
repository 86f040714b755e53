// The putts, as they're drawn on the plan.
import ../state/fan
import ./paths

pub view Trails() {
  report = fan.report else return

  <g class="trails" class.stale={fan.is_stale}>
    for i, trail in report.trails.others key i { <path class="other" d={paths.through(trail)}/> }
    for i, trail in report.trails.widest key i { <path class="widest" d={paths.through(trail)}/> }
  </g>
}
