import ./green { straight_at_cup }
import ./helpers { Tangle, board, ten_footer }

test "an open ten-foot putt matches the count that's worked out by hand" {
  // To the rim, the carpet takes about 5,092 off the squared speed. So 72, 78, 84 and 90 inches a
  // second arrive at 10, 31, 44 and 55, and 96 arrives at 64.2. Each aim moves the line 0.246 of
  // the cup's radius, which makes the limits 64, 60, 48, 29 and 2. From 72, a ball stops after
  // just ten feet, so it drops even on the last of those lines.
  survey = try Survey.of(ten_footer([]))
  counts = survey.rows.map(row => row.count(outcome => outcome is :drops))
  expect counts[..9] == [0, 0, 0, 0, 9, 5, 5, 3, 0]
  expect survey.drop_count == 22
  expect survey.rows[3][straight_at_cup] == :misses
    and survey.rows[8][straight_at_cup] == :rolls_over
  expect survey.widest == Opening { strength: 4, run: Run { start: straight_at_cup - 4, size: 9 } }
  expect survey.widest.middle() == Putt { aim: straight_at_cup, strength: 4 }
}

test "no putt gets to a cup that's walled in, or gets out from a tee that is" {
  x = each(60, 180)
  ring = [board(x, 60, x, 84, bow: 12), board(x, 84, x, 60, bow: 12)]
  survey = try Survey.of(ten_footer(ring))
  expect survey.rows.all(row => row.all(outcome => outcome is :misses))
  expect rating(survey.widest.run.size) == :no_ace
}

test "it doesn't matter in what order, or from which end, the rails were drawn" (
  tangle: Tangle,
  aim: Aim,
) {
  layout = tangle.layout()
  redrawn = Layout { ..layout, rails: layout.rails.reversed().map(rail => rail.reversed()) }
  expect Route(Green.of(layout) else return, aim) == Route(try Green.of(redrawn), aim)
}

// Each run is a strength, a first aim and a size.
fn rows_with(runs: [(Int, Int, Int)]) -> List<List<Outcome>> {
  var rows = List.filled(strength_count, List.filled(aim_count, Outcome.misses))
  for (strength, start, size) in runs {
    for at in start..start + size { rows[strength][at % aim_count] = :drops }
  }

  rows
}

test "the best putt is the middle of the softest of the widest runs, even behind the tee" {
  rows = rows_with([(2, 100, 4), (7, aim_count - 1, 5), (9, 20, 5)])
  expect widest_opening(rows).middle() == Putt { aim: 1, strength: 7 }
}

expect Opening { run: Run { start: aim_count - 1, size: 3 } }.aims() == [aim_count - 1, 0, 1]

test "the ratings begin at 1, 3, 6 and 12 degrees" {
  expect [4, 12, 24, 48].map(size => rating(size)) == [:tough, :fair, :friendly, :giveaway]
  expect [3, 11, 23, 47].map(size => rating(size)) == [:fluke, :tough, :fair, :friendly]
}
