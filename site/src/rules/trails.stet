// The successful putts that the plan draws.
import ./green { Green, aim_count }
import ./roll { Roll }
import ./survey { Putt, Survey }
import ./vector { Vector }

// With more than this many of a kind, the plan would be a scribble.
const max_trails = 48

// `widest` has those of the widest run, and `others` the softest that drops at each other aim.
pub data Trails { widest: List<List<Vector>>, others: List<List<Vector>> }

pub fn Trails.new(green: Green, survey: Survey) -> Trails {
  best_aims = survey.widest.aims()
  widest = best_aims.map(aim => Putt { aim, strength: survey.widest.strength })
  var others = List<Putt>()
  for aim in 0..aim_count {
    strength = survey.rows.find_where(row => row[aim] is :drops) else continue
    if not best_aims.has(aim) { others.push(Putt { aim, strength }) }
  }

  Trails { widest: paths_of_some(green, widest), others: paths_of_some(green, others) }
}

// The sample is even, and has both the first and the last.
fn paths_of_some(green: Green, putts: [Putt]) -> List<List<Vector>> {
  count = min(putts.size, max_trails)
  List.filled_by(count, i => Roll(green, putts[i * (putts.size - 1) / max(count - 1, 1)]).path())
}
