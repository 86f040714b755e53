import ./helpers { Tangle }
import ./lumber { Supply }

test "a course takes 18 holes, and is read back as it was saved" {
  var course = Course.sample()
  while course.with_added(Hole(:dogleg)) is some(longer) { course = longer }
  expect course.holes.size == 18 and course.open == 17
  expect json.try_decode<Course>(json.encode(course)) == course
}

test "a hole with an impossible rail isn't read" {
  saved = json.encode(Hole(:rainbow))
  expect json.try_decode<Hole>(saved.replace(`"bow":240`, `"bow":488`)) is not none
  expect json.try_decode<Hole>(saved.replace(`"bow":240`, `"bow":489`)) is none
}

test "any hole is read back with just the layout that it had, and so with the same count" (
  tangle: Tangle,
) {
  hole = Hole { name: "Tangle", layout: tangle.layout() }
  expect json.try_decode<Hole>(json.encode(hole)) == hole
}

test "a hole that's brought back is opened" {
  whole = Course { ..Course.sample(), open: each(0..3) }
  expect Course.sample().opened_at_change(try whole.without_open_hole()) == whole
}

test "ticks and figures are read back as they were saved" (lumber: Lumber) {
  course = Course { ..Course.sample().with_tick(1, false), lumber }
  expect json.try_decode<Course>(json.encode(course)) == course
}

test "a course with a figure that's out of range isn't read" {
  lumber = Lumber {}.with_supply(24, Supply { board_feet: 16, price: 14.99, trim_inches: 3 })
  saved = json.encode(Course { ..Course.sample(), lumber })
  for (good, bad) in [
    (`"board_feet":16`, `"board_feet":0`), ("14.99", "-1.00"),
    (`"kerf_eighths":1`, `"kerf_eighths":5`), (`"spare_inches":2`, `"spare_inches":7`),
    (`"trim_inches":3`, `"trim_inches":7`), (`"trim_inches":3`, `"trim_inches":-1`),
  ] {
    expect json.try_decode<Course>(saved.replace(good, bad)) is none
  }
}

test "a tick stays with its hole, and a copy is ticked" {
  course = Course { ..Course.sample().with_tick(2, false), open: 1 }
  shorter = try course.without_open_hole()
  longer = try shorter.with_added(shorter.open_hole())
  expect longer.holes.map(hole => "{hole.name} {hole.is_ticked}")
    == ["Rainbow true", "Keyhole false", "Keyhole true"]
}

test "undoing a figure leaves the same hole open" {
  now = Course { ..Course.sample(), open: 2, lumber: Lumber { spare_inches: 0 } }
  expect Course.sample().opened_at_change(now) == Course { ..Course.sample(), open: 2 }
}

test "a copy stays open when another tab has unticked it and changed a figure" {
  mine = try Course.sample().with_added(Hole(:rainbow))
  theirs = Course { ..mine.with_tick(3, false), open: 0, lumber: Lumber { spare_inches: 0 } }
  expect mine.with_work_of(theirs) == Course { ..theirs, open: 3 }
}
