import random
import ./arc { Arc }
import ./green { Green, aim_count }
import ./helpers { Clutter, Tangle, board, ten_footer }
import ./patterns { Pattern }
import ./plot { Spot }
import ./rail { Rail }
import ./route { Route }
import ./survey { Survey }
import ./vector { Vector }

expect not Pattern.all.any(pattern => is_shut_off(pattern.layout()))
expect not is_shut_off(ten_footer([]))

fn circle(x: Int, radius: Int) -> List<Rail> {
  half = board(x - radius, 72, x + radius, 72, bow: radius)
  [half, half.reversed().with_bow(half.bow)]
}

test "a ring shuts the cup off if it goes round the tee or the cup, but not both or neither" {
  expect is_shut_off(ten_footer(circle(60, 20))) and is_shut_off(ten_footer(circle(180, 20)))
  expect is_shut_off(ten_footer(circle(60, 20) + circle(180, 20)))
  expect not is_shut_off(ten_footer(circle(120, 70)))
  expect not is_shut_off(ten_footer(circle(120, 20)))
}

test "three rails that cross far from their ends shut it off, and no two of them do" {
  bows = [each(0, 3), each(0, -3), each(0, 2)]
  rails = [
    board(140, 90, 220, 90, bows[0]),
    board(150, 105, 190, 25, bows[1]),
    board(170, 25, 210, 105, bows[2]),
  ]
  expect is_shut_off(ten_footer(rails))
  for i in 0..3 {
    expect not is_shut_off(ten_footer(rails[..i] + rails[i + 1..]))
  }
}

test "a hole that's not playable isn't said to be shut off" {
  ringed = ten_footer(circle(180, 20))
  expect not is_shut_off(Layout { ..ringed, tee: Spot.at_inches(159, 72) })
  expect not is_shut_off(Layout { ..ringed, cup: Spot.at_inches(163, 72) })
}

// A box round the tee, whose right side is two rails that go from its corners to these posts.
fn with_door(upper: Spot, lower: Spot) -> Layout {
  ten_footer([
    board(100, 90, 40, 90),
    board(40, 90, 40, 60),
    board(40, 60, 100, 60),
    Rail { start: Spot.at_inches(100, 60), end: upper },
    Rail { start: Spot.at_inches(100, 90), end: lower },
  ])
}

// A ball needs 3.18 inches between two center lines, which is 12.72 quarters.
test "a door between two posts is open just if a ball fits, wherever they stand" {
  upper = Spot { x: each(400..404), y: each(280..284) }
  for across in -13..=13 {
    for down in 1..=13 {
      layout = with_door(upper, Spot { x: upper.x + across, y: upper.y + down })
      expect is_shut_off(layout) == (F64(across).hypot(F64(down)) < 12.72)
    }
  }
}

// Measures from every twentieth of an inch along one rail to the other.
fn narrowest(a: Rail, b: Rail) -> F64 {
  (first, second) = (Arc(a), Arc(b))
  steps = Int(first.length() * 20.0)
  widths = List.filled_by(steps + 1, i => second.distance_to(first.point_at(F64(i) / F64(steps))))
  widths.min() else panic("a rail has two ends")
}

test "a neck between the sides of two rails is open just if a ball fits" (seed: u32) {
  var dice = random.new(Int(seed))
  for _ in 0..20 {
    (top, bottom) = (Spot { x: 400, y: 252 + dice.below(40) }, Spot { x: 400, y: 320 })
    roof = Rail { start: top, end: Spot { x: 520, y: 264 }, bow: 2 - dice.below(20) }
    floor = Rail { start: bottom, end: Spot { x: 470 + dice.below(50), y: 320 }, bow: 35 }
    box = with_door(top, bottom)
    layout = Layout { ..box, rails: box.rails + [roof, floor] }
    width = narrowest(floor, roof)
    if not width.is_near(3.18, 0.001) { expect is_shut_off(layout) == (width < 3.18) }
  }
}

// The slow model steps from the cup to every quarter inch that has this much room, in a square
// that has the whole of a thicket in it.
const side = 240

fn at(spot: Spot) -> Int { (spot.y - 140) * side + spot.x - 340 }

fn flood_from_cup(layout: Layout, room: F64) -> List<Bool> {
  arcs = layout.rails.map(rail => Arc(rail))
  var is_reached = List.filled(side * side, false), waiting: List<Spot> = [layout.cup]
  while waiting.pop() is some(spot) {
    if not (340 <= spot.x < 340 + side and 140 <= spot.y < 140 + side) { continue }
    if is_reached[at(spot)] or arcs.any(arc => arc.distance_to(Vector.at(spot)) < room) { continue }
    is_reached[at(spot)] = true
    for (x, y) in [(1, 0), (-1, 0), (0, 1), (0, -1)] {
      waiting.push(Spot { x: spot.x + x, y: spot.y + y })
    }
  }

  is_reached
}

// Short rails of every shape, which often cross, meet or line up. They're about a cup at (115, 65).
fn thicket(seed: Int) -> Layout {
  var dice = random.new(seed), rails = List<Rail>()
  cup = Spot.at_inches(115, 65)
  (count, grain) = (2 + dice.below(12), [1, 8][dice.below(2)])
  while rails.size < count {
    ends = List.filled_by(2, _ => Spot {
      x: 404 + dice.below(112) / grain * grain,
      y: 204 + dice.below(112) / grain * grain,
    })

    rail = Rail.between(ends[0], ends[1], dice.below(3) * (dice.below(41) - 20)) else continue
    if Arc(rail).distance_to(Vector.at(cup)) > 3.8 { rails.push(rail) }
  }

  Layout { rails, tee: cup, cup }
}

// A step is never more than ⅛ inch from a spot, and a ball never more than 0.18 from the nearest.
// So a ball can follow the first flood, and the second goes wherever a ball can.
test "among crowded rails, the cup is shut off from just the tees that a flood can't get to" (
  seed: u32,
) {
  set_time_limit(120s)
  rails = thicket(Int(seed))
  (surely, at_most) = (flood_from_cup(rails, 1.59 + 0.125), flood_from_cup(rails, 1.59 - 0.18))
  for x in 380..540 by 12 {
    for y in 180..340 by 12 {
      layout = Layout { ..rails, tee: Spot { x, y } }
      if layout.obstruction() is not none { continue }
      expect if is_shut_off(layout) { not surely[at(layout.tee)] } else { at_most[at(layout.tee)] }
    }
  }
}

test "no putt so much as gets to a cup that's shut off" (clutter: Clutter, tangle: Tangle) {
  set_time_limit(120s)
  for layout in [clutter.layout(), tangle.layout()] {
    if not is_shut_off(layout) { continue }
    green = try Green.of(layout)
    expect aim_count.all_below(aim => Route(green, aim).crossings().is_empty())
  }
}

test "a wall from edge to edge leaves a way round its end, by which a putt can even drop" {
  wall = board(144, 0, 144, 144)
  layout = Layout { rails: [wall], tee: Spot.at_inches(70, 0), cup: Spot.at_inches(148, 0) }
  expect (try Survey.of(layout)).drop_count > 0 and not is_shut_off(layout)
}

// Such rails can't be shaped or come in a link, but a saved course may have them. A ball's center
// has to be 1.59 inches from the bulge.
test "there's no way round rails that bulge to where a ball is out" {
  (bow, is_closed) = each((4, false), (5, true))
  rails = [board(130, 0, 150, 0, bow), board(150, 0, 150, 144), board(150, 144, 130, 144, bow)]
  expect is_shut_off(ten_footer(rails)) == is_closed
}
