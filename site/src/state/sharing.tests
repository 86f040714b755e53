import random
import ../rules/arc { Arc }
import ../rules/carpentry
import ../rules/handles { Handle, knobs }
import ../rules/helpers { board, ten_footer }
import ../rules/patterns { Pattern }
import ../rules/plot { Spot }
import ../rules/rail { Rail }
import ../rules/vector { Vector }

fn opens(layout: Layout) -> Bool {
  shared = Shared { name: "Gift", layout }
  decode(codec.base64_url(json.encode(shared))) == shared
}

// This walks along the rail, where the code looks at the extremes of its circle.
fn inches_off_plot(rail: Rail) -> F64 {
  var farthest = 0.0
  for i in 0..=2000 {
    Vector { x, y } = Arc(rail).point_at(F64(i) / 2000.0)
    nearest = Vector { x: x.clamp(0.0, 288.0), y: y.clamp(0.0, 144.0) }
    farthest = max(farthest, (Vector { x, y } - nearest).length())
  }

  farthest
}

test "a link opens unless one of its rails is more than an inch off the plot" (
  start: Spot,
  end: Spot,
  bow: rail.Bow,
  place: u8,
) {
  rail = Rail.between(start, end, bow) else return
  var layout = Pattern.rainbow.layout()
  layout.rails.insert(Int(place) % 5, rail)

  // The code rounds to a thousandth of an inch.
  off = inches_off_plot(rail)
  expect opens(layout) == (off < 1.0) or off.is_near(1.0, 0.001)
}

test "the limit is exactly an inch, at every edge" {
  edge =
    each(board(0, 0, 288, 0), board(288, 0, 288, 144), board(288, 144, 0, 144), board(0, 144, 0, 0))
  expect opens(ten_footer([edge.with_bow(4)])) and not opens(ten_footer([edge.with_bow(5)]))
}

// Splitting is what can leave a rail off the plot, so each is first bent as far as it will go.
test "a rail that touches the plot's edge can be split again and again, and its link opens" (
  start: Spot,
  end: Spot,
  is_left: Bool,
) {
  var layout = ten_footer([Rail.between(start, end) else return])
  for bow in reverse 0..=plot.depth {
    layout = handles.bowed(layout, 0, if is_left { bow } else { -bow }) else continue
    break
  }

  for _ in 0..8 {
    worst =
      try layout.rails.find(try layout.rails.max_by(rail => Int(inches_off_plot(rail) * 1000.0)))
    layout = carpentry.with_rail_split(layout, worst) else return
    expect opens(layout)
  }
}

test "every link opens, through a long session of shaping a hole" {
  var layout = each(Pattern.all).layout(), dice = random.new(1)
  for _ in 0..2000 {
    rail = dice.below(max(layout.rails.size, 1))
    held = knobs(layout) + List.filled_by(layout.rails.size, i => Handle.board(i))
    offset = Vector { x: dice.float() - 0.5, y: dice.float() - 0.5 } * 200.0
    next = match dice.below(8) {
      _ if layout.rails.size < 2 => carpentry.with_new_rail(layout)
      0 => carpentry.with_rail_split(layout, rail)
      1 => carpentry.without_rail(layout, rail)
      2 => layout.eased()
      3 | 4 => held[dice.below(held.size)].moved(layout, offset)
      else => held[dice.below(held.size)].dragged(layout, offset)
    }

    layout = next else continue
    expect opens(layout)
  }
}
