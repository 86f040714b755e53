import ./helpers { Tangle }

test "a course takes 18 holes, and is read back as it was saved" {
  var course = Course.sample()
  while course.with_added(Hole(:dogleg)) is some(longer) { course = longer }
  expect course.holes.size == 18 and course.open == 17
  expect json.try_decode<Course>(json.encode(course)) == course
}

test "a hole with an impossible rail isn't read" {
  saved = json.encode(Hole(:rainbow))
  expect json.try_decode<Hole>(saved.replace(`"bow":240`, `"bow":488`)) is not none
  expect json.try_decode<Hole>(saved.replace(`"bow":240`, `"bow":489`)) is none
}

test "any hole is read back with just the layout that it had, and so with the same count" (
  tangle: Tangle,
) {
  hole = Hole { name: "Tangle", layout: tangle.layout() }
  expect json.try_decode<Hole>(json.encode(hole)) == hole
}

test "a hole that's brought back is opened" {
  whole = Course { ..Course.sample(), open: each(0..3) }
  expect Course.sample().opened_at_change(try whole.without_open_hole()) == whole
}
