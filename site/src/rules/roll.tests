import ./cup { Outcome }
import ./green { aim_count, straight_at_cup }
import ./helpers { board, ten_footer }
import ./patterns { Pattern }
import ./survey { Survey }

fn straight_putt(strength: Strength) -> Roll {
  green = Green.of(ten_footer([board(200, 0, 200, 144)])) else panic("the tee is clear")
  Roll(green, Putt { aim: straight_at_cup, strength })
}

test "a soft putt slows evenly, and stops short" {
  // From 48 inches a second, at 21.6 a second each second.
  roll = straight_putt(0)
  expect roll.finish == :stops and roll.seconds().is_near(2.2222, 0.001)
  expect roll.position_at(0.0).x == 60.0
  expect roll.position_at(1.0).x.is_near(60.0 + 48.0 - 10.8, 0.001)
  expect roll.position_at(9.0).x.is_near(60.0 + 53.333, 0.001)
}

test "a firm putt rolls over the cup, and drops off the backboard" {
  // It starts at 108 inches a second.
  roll = straight_putt(10)
  expect (try roll.speed_over_cup).is_near(81.07, 0.01)
  expect roll.finish is :drops(speed) and speed.is_near(45.63, 0.01)
  expect roll.banks == 1 and roll.end().x.is_near(182.125, 0.001)
}

test "every putt that's played ends as the survey says" {
  layout = each(Pattern.rainbow, Pattern.keyhole).layout()
  (green, survey) = (try Green.of(layout), try Survey.of(layout))
  for strength, row in survey.rows {
    for aim in 0..aim_count {
      roll = Roll(green, Putt { aim, strength })
      seen: Outcome = if roll.finish is :drops(_) {
        :drops
      } else if roll.speed_over_cup is none {
        :misses
      } else {
        :rolls_over
      }

      expect seen == row[aim]
    }
  }
}
