// Whether a ball could get from the tee to the cup, in any number of strokes. It can't just if
// there's a closed loop round one of them and not the other, which goes along rails and across
// openings that are too narrow for a ball. The carpet's cells are too coarse to say.
import math { pi }
import ./arc { Arc, Circle }
import ./layout { Layout }
import ./materials { contact_distance }
import ./plot { depth_inches, width_inches }
import ./route { out_of_bounds }
import ./vector { Vector }

// Rounding may let a putt through an opening that's exactly a ball wide, so that counts as open.
const least_opening = 2.0 * contact_distance - 1e-6

// A way from the start of one arc to the start of another, across an opening that's too narrow.
// Seen from the cup, it turns by `lead` radians more than it does from the tee.
data Link { to: Int, lead: F64 }

pub fn is_shut_off(layout: Layout) -> Bool {
  claim if layout.obstruction() is not none { not result }

  if layout.obstruction() is not none { return false }
  (tee, cup) = (Vector.at(layout.tee), Vector.at(layout.cup))
  arcs = layout.rails.map(rail => Arc(rail)) + bounds()
  var links = List.filled(arcs.size, List<Link>())
  for i, first in arcs {
    for j, second in arcs[..i] {
      for (near, far) in narrow_openings(first, second) {
        lead = sweep(cup, first, near, far, second) - sweep(tee, first, near, far, second)
        links[i].push(Link { to: j, lead })
        links[j].push(Link { to: i, lead: -lead })
      }
    }
  }

  has_parting_loop(links)
}

// Rails that would stop a ball just where it's out.
fn bounds() -> List<Arc> {
  margin = out_of_bounds + contact_distance
  (right, bottom) = (F64(width_inches) + margin, F64(depth_inches) + margin)
  corners = [(-margin, -margin), (right, -margin), (right, bottom), (-margin, bottom)].map(
    ((x, y)) => Vector { x, y }
  )
  List.filled_by(4, i => Arc.straight(corners[i], corners[(i + 1) % 4]))
}

// A loop's leads add up to whole turns, and to none unless it parts the tee from the cup. So there
// is such a loop just if two ways to the same arc disagree.
fn has_parting_loop(links: [List<Link>]) -> Bool {
  var leads = Map<Int, F64>()
  for start in 0..links.size {
    if leads.has(start) { continue }

    var waiting: List<Link> = [Link { to: start, lead: 0.0 }]
    while waiting.pop() is some(way) {
      if leads.get(way.to) is some(lead) {
        if (lead - way.lead).abs() > pi { return true }
        continue
      }

      leads[way.to] = way.lead
      for link in links[way.to] { waiting.push(Link { ..link, lead: way.lead + link.lead }) }
    }
  }

  false
}

// The angle that a way turns through as seen from `eye`. It goes along `first` from its start to
// `near`, straight to `far`, and back along `second` to its start.
fn sweep(eye: Vector, first: Arc, near: Vector, far: Vector, second: Arc) -> F64 {
  first.sweep_to(near, eye) + (near - eye).angle_to(far - eye) - second.sweep_to(far, eye)
}

// Each is a point on the first arc, and one on the second.
fn narrow_openings(first: Arc, second: Arc) -> List<(Vector, Vector)> {
  across = closest_places(second, first)
  closest_places(first, second).flat_map(near => {
    across.filter(far => (far - near).length() < least_opening).map(far => (near, far))
  })
}

// The points of `arc` where an opening to the other may be at its narrowest. That's at or opposite
// an end, or where they're parallel, or where they cross. A needless point does no harm.
fn closest_places(arc: Arc, other: Arc) -> List<Vector> {
  between = match (arc.circle, other.circle) {
    (none, none) => lines_crossing(arc, other)
    (none, some(circle)) => [circle.center] + line_crossings(circle, arc.start, arc.forward)
    (some(circle), none) =>
      poles(circle, other.forward.left()) + line_crossings(circle, other.start, other.forward)
    (some(circle), some(theirs)) => circle_places(circle, theirs)
  }

  [arc.start, arc.end] + (between + [other.start, other.end]).map(point => arc.nearest_to(point))
}

fn poles(circle: Circle, axis: Vector) -> List<Vector> {
  [circle.center + axis * circle.radius, circle.center - axis * circle.radius]
}

fn lines_crossing(arc: Arc, other: Arc) -> List<Vector> {
  closing = arc.forward.dot(other.forward.left())
  if closing == 0.0 { return [] }
  [arc.start + arc.forward * ((other.start - arc.start).dot(other.forward.left()) / closing)]
}

fn line_crossings(circle: Circle, origin: Vector, direction: Vector) -> List<Vector> {
  foot = origin + direction * (circle.center - origin).dot(direction)
  squared_reach = circle.radius * circle.radius - foot.squared_distance(circle.center)
  if squared_reach < 0.0 { return [] }
  [foot + direction * squared_reach.sqrt(), foot - direction * squared_reach.sqrt()]
}

// Two circles are parallel on the line through their centers, and cross on one that's square to it.
fn circle_places(circle: Circle, other: Circle) -> List<Vector> {
  apart = (other.center - circle.center).length()
  if apart == 0.0 { return [] }
  axis = (other.center - circle.center) / apart
  along = (apart + (circle.radius * circle.radius - other.radius * other.radius) / apart) / 2.0
  poles(circle, axis) + line_crossings(circle, circle.center + axis * along, axis.left())
}
