import ./cup { Outcome }
import ./green { Aim, aim_count, straight_at_cup }
import ./helpers { Tangle, board, ten_footer }
import ./layout { Layout }
import ./materials { Materials, contact_distance }
import ./patterns { Pattern }
import ./plot { Spot }
import ./survey { Survey }

fn straight_putt(strength: Strength) -> Roll {
  green = Green.of(ten_footer([board(200, 0, 200, 144)])) else panic("the tee is clear")
  Roll(green, Putt { aim: straight_at_cup, strength })
}

test "a soft putt slows evenly, and stops short" {
  // From 48 inches a second, at 21.6 a second each second.
  roll = straight_putt(0)
  expect roll.finish == :stops and roll.seconds().is_near(2.2222, 0.001)
  expect roll.position_at(0.0).x == 60.0
  expect roll.position_at(1.0).x.is_near(60.0 + 48.0 - 10.8, 0.001)
  expect roll.position_at(9.0).x.is_near(60.0 + 53.333, 0.001)
}

test "a firm putt rolls over the cup, and drops off the backboard" {
  // It starts at 108 inches a second.
  roll = straight_putt(10)
  expect (try roll.speed_over_cup).is_near(81.07, 0.01)
  expect roll.finish is :drops(speed) and speed.is_near(45.63, 0.01)
  expect roll.banks == 1 and roll.end().x.is_near(182.125, 0.001)
}

test "every putt that's played ends as the survey says" {
  layout = each(Pattern.rainbow, Pattern.keyhole).layout()
  (green, survey) = (try Green.of(layout), try Survey.of(layout))
  for strength, row in survey.rows {
    for aim in 0..aim_count {
      roll = Roll(green, Putt { aim, strength })
      seen: Outcome = if roll.finish is :drops(_) {
        :drops
      } else if roll.speed_over_cup is none {
        :misses
      } else {
        :rolls_over
      }

      expect seen == row[aim]
    }
  }
}

test "a ball comes off a backboard at its rebound speed, and slows from there" {
  // From 108 inches a second, it's doing 75.397 at the board, after 1.5094 seconds. It leaves at
  // 0.7 of that, so in a quarter of a second it comes back 13.194 inches, less 0.675 for the
  // carpet.
  roll = straight_putt(10)
  expect roll.position_at(1.5094).x.is_near(198.41, 0.01)
  expect roll.position_at(1.7594).x.is_near(198.41 - 12.519, 0.01)
}

test "a ball is on the tee until it's hit" {
  expect straight_putt(10).position_at(-1.0) == Vector { x: 60.0, y: 72.0 }
}

// Follows a putt at 60 frames a second, as the page does.
fn watch(green: Green, putt: Putt) {
  roll = Roll(green, putt)
  var before = Vector.at(green.tee)
  for frame in 0..Int(roll.seconds() * 60.0) + 2 {
    time = F64(frame) / 60.0
    ball = roll.position_at(time)
    expect green.walls.all(wall => wall.arc.distance_to(ball) > contact_distance - 0.002)

    // It doesn't jump, or outrun a ball that only the carpet has slowed.
    top_speed = speed.launch_speed(putt.strength) - green.drag / 2.0 * (time - 1.0 / 60.0)
    expect (ball - before).length() <= top_speed / 60.0 + 0.002
    before = ball
  }

  expect before == roll.end() and roll.path().last() == before
}

test "a ball that's watched keeps out of the wood, after banks and round curves" {
  green = try Green.of(Pattern.all[each(0..Pattern.all.size)].layout())
  for aim in 0..aim_count by 3 {
    watch(green, Putt { aim, strength: aim % speed.strength_count })
  }
}

test "a ball that's watched keeps out of the wood in any tangle of rails" (
  tangle: Tangle,
  aim: Aim,
  strength: Strength,
) {
  watch(Green.of(tangle.layout()) else return, Putt { aim, strength })
}

test "a putt that dies just inside the edge of the cup drops" {
  // From 6 ft/s it rolls ten feet, which at 1° wide is 2.09 inches from the middle of the cup.
  roll = Roll(try Green.of(ten_footer([])), Putt { aim: straight_at_cup + 4, strength: 4 })
  expect roll.finish is :drops(_) and roll.speed_over_cup is none
}

// The cup is within two inches of where a putt at 6 ft/s gives out, so that many die beside it.
test "no ball comes to rest over the cup, on any carpet" (materials: Materials, shift: u8) {
  rolled = materials.carpet_roll.units * 48 / 10
  (tee, hole) = (Spot { x: 40, y: 288 }, Spot { x: 32 + rolled + Int(shift) % 17, y: 288 })
  green = try Green.of(Layout { rails: [], tee, cup: hole, materials })
  for aim in straight_at_cup - 16..=straight_at_cup + 16 {
    roll = Roll(green, Putt { aim, strength: 4 })
    expect roll.finish is :drops(_) or (roll.end() - green.cup).length() > 2.125 - 0.002
  }
}
