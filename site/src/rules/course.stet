// The club's holes, which of them is open for work, and the figures for their lumber.
import json { Json }
import ./layout { Layout }
import ./lumber { Lumber }
import ./patterns { Pattern }

const max_holes = 18
pub const max_name_length = 40

pub type Name = Text where 1 <= it.char_count() <= max_name_length

// A hole that's ticked is in the lumber order.
pub data Hole { name: Name, layout: Layout, is_ticked: Bool = true }
pub Hole is Json

pub fn Hole.new(pattern: Pattern) -> Hole { Hole { name: pattern.title, layout: pattern.layout() } }

pub data Course { holes: List<Hole>, open: Size, lumber: Lumber = Lumber {} }
  where open < holes.size <= max_holes

pub Course is Json

pub fn Course.sample() -> Course {
  Course { holes: [Hole(:rainbow), Hole(:horseshoe), Hole(:keyhole)], open: 0 }
}

pub fn Course.open_hole(self) -> Hole { @holes[@open] }

// Which hole is open isn't work, and each tab has its own.
pub fn Course.has_same_work(self, other: Course) -> Bool {
  @holes == other.holes and @lumber == other.lumber
}

pub fn Course.is_full(self) -> Bool { @holes.size == max_holes }

pub fn Course.with_open_hole(self, hole: Hole) -> Course {
  claim result.open_hole() == hole and result.holes.size == @holes.size
  claim every i, other in @holes { i == @open or result.holes[i] == other }
  claim result.lumber == @lumber

  var holes = copy @holes
  holes[@open] = hole
  Course { ..self, holes }
}

pub fn Course.with_tick(self, index: Size, is_ticked: Bool) -> Course {
  require index < @holes.size

  claim result.holes.size == @holes.size and result.open == @open and result.lumber == @lumber
  claim every i, hole in @holes {
    result.holes[i] == if i == index { Hole { ..hole, is_ticked } } else { hole }
  }

  var holes = copy @holes
  holes[index].is_ticked = is_ticked
  Course { ..self, holes }
}

// The new hole goes last, and is opened. It's ticked, even if it's a copy of one that isn't.
pub fn Course.with_added(self, hole: Hole) -> Course? {
  claim (result is none) == (@holes.size == 18)
  claim if result is some(course) {
    course.holes == @holes + [Hole { ..hole, is_ticked: true }]
      and course.open == @holes.size
      and course.lumber == @lumber
  }

  if @is_full() { return none }
  Course { ..self, holes: @holes + [Hole { ..hole, is_ticked: true }], open: @holes.size }
}

// Returns none if it's the only one.
pub fn Course.without_open_hole(self) -> Course? {
  claim (result is none) == (@holes.size == 1)
  claim if result is some(course) {
    course.holes.size == @holes.size - 1 and every i, hole in course.holes {
      hole == @holes[if i < @open { i } else { i + 1 }]
    }
  }

  claim if result is some(course) { course.lumber == @lumber }

  if @holes.size == 1 { return none }
  Course { ..self, holes: @holes[..@open] + @holes[@open + 1..], open: min(@open, @holes.size - 2) }
}

// Takes the holes and figures that another tab has saved. A hole's number changes when one before
// it comes or goes, so the open one is looked for.
pub fn Course.with_work_of(self, saved: Course) -> Course {
  claim result.holes == saved.holes and result.lumber == saved.lumber

  // The open hole stays open, whether it was what they edited, or they left it alone.
  spec are_others_alike = saved.holes.size == @holes.size
    and every i, hole in @holes { i == @open or saved.holes[i] == hole }
  claim if are_others_alike {
    result.open == @open
  } else if saved.holes.has(@open_hole()) {
    result.open_hole() == @open_hole()
  }

  by_number = Course { ..saved, open: min(@open, saved.holes.size - 1) }
  hole = by_number.open_hole()
  if hole == @open_hole() or @with_open_hole(hole).holes == saved.holes { return by_number }
  Course { ..saved, open: saved.holes.find(@open_hole()) else by_number.open }
}

// Opens the hole that has been changed or brought back since `before`, if one has. A change to the
// lumber's figures leaves the same hole open.
pub fn Course.opened_at_change(self, before: Course) -> Course {
  claim result.holes == @holes and result.lumber == @lumber

  if @holes == before.holes { return Course { ..self, open: before.open } }
  if @holes.size < before.holes.size { return self }
  for i, hole in @holes {
    if before.holes.get(i) != hole { return Course { ..self, open: i } }
  }

  self
}
