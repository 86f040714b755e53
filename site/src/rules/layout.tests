const wall = Rail { start: Spot.at_inches(0, 50), end: Spot.at_inches(48, 50) }
const open = Layout { rails: [wall], tee: Spot.at_inches(10, 70), cup: Spot.at_inches(40, 70) }

test "only the rails that are tighter than the material are unbuildable" {
  // These have radii of 40, 30, none and 25 inches.
  rails = [32, 48, 0, -72].map(bow => wall.with_bow(bow))
  expect Layout { ..open, rails, materials: Materials { bend_limit: 25 } }.unbuildable() == []
  expect Layout { ..open, rails, materials: Materials { bend_limit: 40 } }.unbuildable() == [1, 3]
}

test "easing flattens just the unbuildable rails, and changes nothing else" {
  rails = [32, 48, 0, -72].map(bow => wall.with_bow(bow))
  bent = Layout { ..open, rails, materials: Materials { bend_limit: 40 } }
  expect bent.eased() == Layout { ..bent, rails: [32, 32, 0, -32].map(bow => wall.with_bow(bow)) }
}

test "the tee needs 1.59 inches from a rail's center line, and the cup needs 3.715" {
  expect Layout { ..open, tee: Spot { x: 40, y: 206 } }.obstruction() == :tee_on_rail
  expect Layout { ..open, tee: Spot { x: 40, y: 207 } }.obstruction() is none
  expect Layout { ..open, cup: Spot { x: 40, y: 214 } }.obstruction() == :cup_by_rail
  expect Layout { ..open, cup: Spot { x: 40, y: 215 } }.obstruction() is none
}

expect Layout { ..open, tee: open.cup }.obstruction() == :tee_in_cup
expect rail_letter(0) == "A" and rail_letter(max_rails - 1) == "Z"

test "a ball that just touches a rail is judged alike, whichever end the rail was drawn from" {
  // On a slope of 7 in 24, this tee is exactly 1.59 inches from the center line.
  slope = Rail { start: Spot { x: 100, y: 100 }, end: Spot { x: 196, y: 128 } }
  layout = Layout { ..open, rails: [slope], tee: Spot { x: 115, y: 111 } }
  expect layout.obstruction() == Layout { ..layout, rails: [slope.reversed()] }.obstruction()
}
