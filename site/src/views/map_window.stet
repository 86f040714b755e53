// The part of the fan that the map shows.
import ../rules/green { Aim, aim_count, aims_per_degree, straight_at_cup }

pub table Sweep | degrees: Int | tick_degrees: Int {
  close         | 30           | 5
  wide          | 120          | 15
  all_round     | 360          | 45
}

// All three are counted in aims.
pub data MapWindow { first: Int, size: Int, tick: Int }

// The window moves a tick at a time, so that the map holds still during a drag.
pub fn MapWindow.around(aim: Aim, sweep: Sweep) -> MapWindow {
  claim 0 <= result.first <= aim < result.first + result.size <= aim_count

  (size, tick) = (sweep.degrees * aims_per_degree, sweep.tick_degrees * aims_per_degree)
  middle = (aim + tick / 2).round_down(tick)
  MapWindow { first: (middle - size / 2).clamp(0, aim_count - size), size, tick }
}

pub fn MapWindow.ticks(self) -> List<Int> {
  List.filled_by(@size / @tick + 1, i => @first + i * @tick)
}

pub fn tick_label(aim: Int) -> Text {
  degrees = (aim - straight_at_cup) / aims_per_degree
  if degrees == 0 { return "at cup" }
  "{degrees.abs()}°{if degrees < 0 { "L" } else { "R" }}"
}
