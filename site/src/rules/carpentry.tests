import ./handles { stakes }
import ./helpers { board, ten_footer }
import ./patterns { Pattern }

test "new rails keep clear of the tee, the cup and each other, until the letters run out" {
  var layout = Pattern.rainbow.layout()
  while with_new_rail(layout) is some(next) {
    expect next.obstruction() is none and stakes(next).size == stakes(layout).size + 2
    layout = next
  }

  expect layout.rails.size == 26 and with_rail_split(layout, 0) is none
}

test "the halves of a rail follow its curve" {
  // The radius is 30 inches, and each half's bow is 30 - √(30² - 180), or 3.17.
  split = try with_rail_split(ten_footer([board(0, 20, 48, 20, bow: -12)]), 0)
  expect split.rails == [board(0, 20, 24, 32, bow: -3), board(24, 32, 48, 20, bow: -3)]
}

expect with_rail_split(ten_footer([board(0, 20, 5, 20)]), 0) is none

test "splitting never makes a rail unbuildable" (
  start: Spot,
  end: Spot,
  bow: rail.Bow,
  limit: rail.BendLimit,
) {
  whole = (Rail.between(start, end, bow) else return).eased(limit)
  split = with_rail_split(ten_footer([whole]), 0) else return
  expect split.rails.all(half => not half.is_too_tight(limit))
}
