// Holes to start from. Their measurements are in inches, and their rails go round clockwise.
import ./layout { Layout }
import ./plot { Spot, quarters_per_inch }
import ./rail { Rail }

pub table Pattern | title: Str {
  rainbow         | "Rainbow"
  horseshoe       | "Horseshoe"
  keyhole         | "Keyhole"
  dogleg          | "Dogleg"
  lane            | "Plain lane"
}

pub fn Pattern.layout(self) -> Layout {
  match self {
    :rainbow =>
      hole((52, 90), (236, 88), ring([(22, 74, 60), (266, 74, 30), (218, 111, -37), (70, 111, 30)]))
    :horseshoe => horseshoe()
    :keyhole => keyhole()
    :dogleg => hole((48, 108), (228, 40), ring([
      (24, 84, 0), (168, 84, -7), (192, 60, 0), (192, 44, 32), (264, 44, 0), (264, 72, 17),
      (204, 132, 0), (24, 132, 0),
    ]))
    :lane =>
      hole((60, 72), (228, 72), ring([(36, 42, 0), (252, 42, 0), (252, 102, 0), (36, 102, 0)]))
  }
}

fn horseshoe() -> Layout {
  outline = ring([(56, 16, 0), (204, 16, 56), (204, 128, 0), (56, 128, 28), (56, 72, 28)])
  hole((120, 100), (132, 36), outline + [board((56, 72), (192, 72), 0)])
}

// The guard in front of the cup is too tight for most materials, to show how that's marked.
fn keyhole() -> Layout {
  outline = ring([(24, 48, 0), (160, 48, 45), (270, 72, 45), (160, 96, 0), (24, 96, 0)])
  hole((48, 72), (222, 72), outline + [board((204, 84), (204, 60), 6)])
}

fn hole(tee: (Int, Int), cup: (Int, Int), rails: [Rail]) -> Layout {
  Layout { rails, tee: Spot.at_inches(tee.0, tee.1), cup: Spot.at_inches(cup.0, cup.1) }
}

// Each corner has its place, and the bow of the rail from there to the next one.
fn ring(corners: [(Int, Int, Int)]) -> List<Rail> {
  List.filled_by(corners.size, i => {
    (x, y, bow) = corners[i]
    next = corners[(i + 1) % corners.size]
    board((x, y), (next.0, next.1), bow)
  })
}

fn board(start: (Int, Int), end: (Int, Int), bow: Int) -> Rail {
  Rail {
    start: Spot.at_inches(start.0, start.1),
    end: Spot.at_inches(end.0, end.1),
    bow: bow * quarters_per_inch,
  }
}
