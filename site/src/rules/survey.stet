// Fires the whole fan, and rates the hole.
import ./cup { Outcome, is_slow_enough }
import ./green { Aim, Green, aim_count, straight_at_cup }
import ./layout { Layout }
import ./leg { is_at_cup }
import ./route { Route, is_fair_path }
import ./runs { Run, all_drop, widest_run }
import ./speed { Strength, strength_count }
import ./vector { Vector }

pub const putt_count = aim_count * strength_count

pub data Putt { aim: Aim, strength: Strength }

// A run of aims that all drop at one strength.
pub data Opening { strength: Strength = 0, run: Run = Run {} }

pub fn Opening.aims(self) -> List<Aim> {
  List.filled_by(@run.size, i => (@run.start + i) % aim_count)
}

// If nothing drops, this is a middling putt straight at the cup.
pub fn Opening.middle(self) -> Putt {
  if @run.size == 0 {
    return Putt { aim: straight_at_cup, strength: strength_count / 2 }
  }

  Putt { aim: (@run.start + @run.size / 2) % aim_count, strength: @strength }
}

// There's a row for each strength, which has an outcome for each aim.
pub data Survey { rows: List<List<Outcome>>, drop_count: Int, widest: Opening }

// Returns none if the layout has an obstruction.
pub fn Survey.of(layout: Layout) -> Survey? {
  claim (result is none) == (layout.obstruction() is not none)
  claim if result is some(survey) and Green.of(layout) is some(green) {
    survey.rows == fire_fan(green)
  }

  claim if result is some(survey) {
    survey.drop_count == survey.rows.sum(row => row.count(outcome => outcome is :drops))
      and is_widest(survey.widest, survey.rows)
  }

  // The scorecard shows a best putt whenever the count isn't zero, and that putt drops.
  claim if result is some(survey) and survey.drop_count > 0 {
    best = survey.widest.middle()
    survey.rows[best.strength][best.aim] is :drops
  }

  claim if result is some(survey) {
    (rating(survey.widest.run.size) is :no_ace) == (survey.drop_count == 0)
  }

  rows = fire_fan(try Green.of(layout))
  drop_count = rows.sum(row => row.count(outcome => outcome is :drops))
  widest = widest_opening(rows)
  proof run_is_empty_only_if_nothing_drops(widest, rows)
  proof middle_drops(widest, rows[widest.strength])
  Survey { drop_count, widest, rows }
}

// The prover accepts this only if nothing but the layout can change the answer.
pub proof fn same_layout_same_count(a: Layout, b: Layout) {
  require a == b

  claim Survey.of(a)?.drop_count == Survey.of(b)?.drop_count
}

// This puts the rules together. A putt is only counted if the ball gets from the tee to the
// layout's cup without touching a fence, and is slow enough when it's there.
pub proof fn no_false_ace(layout: Layout, aim: Aim, strength: Strength) {
  claim if Survey.of(layout) returns some(survey)
      and Green.of(layout) returns some(green)
      and Route(green, aim) returns path
      and survey.rows[strength][aim] is :drops {
    is_fair_path(path.legs, green) and any leg in path.legs {
      leg.crossing is some(crossing)
        and is_at_cup(leg.position_after(crossing.distance), Vector.at(layout.cup))
        and is_slow_enough(
          crossing.slowing.squared_speed(strength),
          crossing.off_center,
          green.drag,
        )
    }
  }

  if Green.of(layout) returns some(green) and Route(green, aim) returns path {
    route.drops_on_some_leg(path, strength)
    prove every leg in path.legs {
      if leg.crossing is some(crossing) and crossing.catches(strength) {
        is_slow_enough(crossing.slowing.squared_speed(strength), crossing.off_center, green.drag)
      }
    }
  }
}

fn fire_fan(green: Green) -> List<List<Outcome>> {
  claim result.size == strength_count
  claim every strength, row in result {
    row.size == aim_count and every aim, outcome in row {
      outcome == cup.outcome(Route(green, aim).crossings(), strength)
    }
  }

  crossings = List.filled_by(aim_count, aim => Route(green, aim).crossings())
  List.filled_by(strength_count, strength => crossings.map(met => cup.outcome(met, strength)))
}

// No strength has a wider run, and no softer one has a run that's as wide.
spec fn is_widest(opening: Opening, rows: [List<Outcome>]) -> Bool {
  opening.strength < rows.size
    and all_drop(rows[opening.strength], opening.run)
    and every strength, row in rows {
      every run: Run {
        if all_drop(row, run) {
          run.size < opening.run.size
            or (run.size == opening.run.size and opening.strength <= strength)
        }
      }
    }
}

fn widest_opening(rows: [List<Outcome>]) -> Opening {
  require rows.size == strength_count
  claim is_widest(result, rows)

  var widest = Opening {}
  for strength, row in rows {
    run = widest_run(row)
    if run.size > widest.run.size { widest = Opening { strength, run } }
  }

  widest
}

proof fn run_is_empty_only_if_nothing_drops(widest: Opening, rows: [List<Outcome>]) {
  require is_widest(widest, rows)

  claim (widest.run.size == 0) == (rows.sum(row => row.count(outcome => outcome is :drops)) == 0)

  if widest.run.size == 0 {
    prove every row in rows { row.count(outcome => outcome is :drops) == 0 } by {
      runs.no_run_no_drop(row)
    }
  }
}

proof fn middle_drops(opening: Opening, row: [Outcome]) {
  require row.size == aim_count and all_drop(row, opening.run)

  claim if opening.run.size > 0 { row[opening.middle().aim] is :drops }

  if opening.run.size > 0 {
    runs.drops_within(row, opening.run, opening.run.start + opening.run.size / 2)
  }
}

pub table Rating | title: Str | advice: Str {
  no_ace         | "No ace"   | "No putt in the fan drops. Open a line to the cup, or try a faster carpet."
  fluke          | "Fluke"    | "A hole in one takes luck. This is the hole to put a prize on."
  tough          | "Tough"    | "A steady hand will ace it now and then."
  fair           | "Fair"     | "Players who find the line will be rewarded."
  friendly       | "Friendly" | "There's room for a wobbly aim, so expect plenty of cheering."
  giveaway       | "Giveaway" | "The hole does the aiming. This suits the youngest players."
}

// A run's size is in quarters of a degree, so the steps are at 1°, 3°, 6° and 12°.
pub table rating(run_size: Size) -> Rating {
  0       => :no_ace
  1..=3   => :fluke
  4..=11  => :tough
  12..=23 => :fair
  24..=47 => :friendly
  else    => :giveaway
}

pub proof fn wider_is_never_rated_harder(narrow: Size, wide: Size) {
  require narrow <= wide

  claim Int(rating(narrow)) <= Int(rating(wide))
}
