// Runs of neighboring aims. A row of outcomes goes all the way round the tee, so a run may go past
// the end of the row and on from its start.
import ./cup { Outcome }

pub data Run { start: Size = 0, size: Size = 0 }

fn drops_at(row: [Outcome], at: Int) -> Bool {
  0 <= at < 2 * row.size and row[if at < row.size { at } else { at - row.size }] is :drops
}

pub spec fn all_drop(row: [Outcome], run: Run) -> Bool {
  run.size <= row.size and every at in run.start..run.start + run.size { drops_at(row, at) }
}

pub proof fn drops_within(row: [Outcome], run: Run, at: Int) {
  require all_drop(row, run) and run.start <= at < run.start + run.size

  claim at < 2 * row.size and row[if at < row.size { at } else { at - row.size }] is :drops
}

pub proof fn no_run_no_drop(row: [Outcome]) {
  require every run: Run {
    if all_drop(row, run) { run.size == 0 }
  }

  claim row.count(outcome => outcome is :drops) == 0

  if row.find(:drops) is some(start) { prove all_drop(row, Run { start, size: 1 }) }
}

// Of several that are as wide, this returns the first to end. Its size is 0 if nothing drops.
pub fn widest_run(row: [Outcome]) -> Run {
  claim all_drop(row, result)
  claim every run: Run {
    if all_drop(row, run) { run.size <= result.size }
  }

  var widest = Run {}, start = 0
  for at in 0..2 * row.size {
    invariant 0 <= start <= at and not drops_at(row, start - 1)
    invariant every i in start..at { drops_at(row, i) }
    invariant all_drop(row, widest) and widest.size >= min(at - start, row.size)
    invariant every run: Run {
      if all_drop(row, run) and run.start + run.size <= at { run.size <= widest.size }
    }

    if not drops_at(row, at) { start = at + 1 }

    // No run reaches back past the latest miss.
    prove every run: Run { skips(row, run, start - 1) }

    size = at + 1 - start
    if widest.size < size <= row.size { widest = Run { start, size } }
  }

  widest
}

spec fn skips(row: [Outcome], run: Run, at: Int) -> Bool {
  if all_drop(row, run) { at < run.start or at >= run.start + run.size }
}

// Every stretch of the row that has this outcome, for drawing. These stop at the end of the row.
pub fn stretches(row: [Outcome], wanted: Outcome) -> List<Run> {
  claim every run in result {
    run.start + run.size <= row.size
      and every at in run.start..run.start + run.size { row[at] == wanted }
  }

  claim every at, outcome in row {
    if outcome == wanted {
      any run in result { run.start <= at < run.start + run.size }
    }
  }

  var found = List<Run>(), start = 0
  for at in 0..=row.size {
    if row.get(at) == wanted { continue }
    if at > start { found.push(Run { start, size: at - start }) }
    start = at + 1
  }

  found
}
