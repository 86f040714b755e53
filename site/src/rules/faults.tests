import ./helpers { board, ten_footer }
import ./patterns { Pattern }

fn all_of(layout: Layout) -> List<Fault> { all(layout, Carpet(layout)) }

expect all_of(Pattern.rainbow.layout()).is_empty()

test "a hole has every one of its faults, in order, and a gap isn't serious" {
  blocked = ten_footer([board(180, 60, 180, 84), board(20, 20, 40, 20, bow: 10)])
  expect all_of(blocked) == [:unbuildable([1], 24), :not_playable(:cup_by_rail), :gap]
  expect serious(blocked) == [:unbuildable([1], 24), :not_playable(:cup_by_rail)]

  ringed = ten_footer([board(160, 72, 200, 72, bow: 20), board(200, 72, 160, 72, bow: 20)])
  expect all_of(ringed) == [:unbuildable([0, 1], 24), :shut_off, :gap]
  expect serious(ringed).map(fault => fault.in_brief())
    == ["Unbuildable. Rails A, B are bent tighter than a 24-inch radius.", "The cup is shut off."]
}

// There's no telling which side of the rail the ball would be on.
expect all_of(ten_footer([board(60, 60, 60, 84)])) == [:not_playable(:tee_on_rail)]
