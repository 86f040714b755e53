// SVG paths for the plan, whose units are inches.
import ../rules/arc { Arc }
import ../rules/carpet { Carpet }
import ../rules/vector { Vector }

fn coordinates(point: Vector) -> Text { "{point.x.round_to(2)} {point.y.round_to(2)}" }

pub fn moved_to(point: Vector) -> Text { "translate({coordinates(point)})" }

pub fn through(points: [Vector]) -> Text { "M" + points.map(coordinates).join("L") }

// A pen with round ends draws these as dots.
pub fn dots(points: [Vector]) -> Text { points.map(point => "M{coordinates(point)}h0").join("") }

pub fn along(arc: Arc) -> Text {
  circle = arc.circle else return through([arc.start, arc.end])
  (radius, is_clockwise) = (circle.radius.round_to(4), Int(arc.bow > 0.0))
  "M{coordinates(arc.start)}A{radius} {radius} 0 0 {is_clockwise} {coordinates(arc.end)}"
}

pub fn over(carpet: Carpet) -> Text {
  carpet.strips.map(strip => "M{strip.left} {strip.y}H{strip.right}").join("")
}
