import ./helpers { board, ten_footer }
import ./roll { Roll }
import ./route { Route }
import ./survey { Putt }

test "if a bounce were ever missed, the fence would end the putt as a miss" {
  open = try Green.of(ten_footer([]))
  putt = Putt { aim: straight_at_cup, strength: 5 }
  expect Roll(open, putt).finish is :drops(_)

  // This wall's fence is across the line of the putt, and what the ball bounces off is elsewhere.
  wall = Wall { arc: Arc(board(0, 0, 10, 0)), fence: Fence(board(120, 0, 120, 144)) }
  faulty = Green { ..open, walls: [wall] }
  route = Route(faulty, putt.aim)
  expect route.ending is :stopped_by_fence(_) and route.crossings().is_empty()

  roll = Roll(faulty, putt)
  expect roll.finish == :jams and roll.position_at(1.0) == Vector.at(open.tee)
}
