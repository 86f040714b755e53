// The club's holes, and which of them is open for work.
import json { Json }
import ./layout { Layout }
import ./patterns { Pattern }

const max_holes = 18
pub const max_name_length = 40

pub type Name = Text where 1 <= it.char_count() <= max_name_length

pub data Hole { name: Name, layout: Layout }
pub Hole is Json

pub fn Hole.new(pattern: Pattern) -> Hole { Hole { name: pattern.title, layout: pattern.layout() } }

pub data Course { holes: List<Hole>, open: Size } where open < holes.size <= max_holes
pub Course is Json

pub fn Course.sample() -> Course {
  Course { holes: [Hole(:rainbow), Hole(:horseshoe), Hole(:keyhole)], open: 0 }
}

pub fn Course.open_hole(self) -> Hole { @holes[@open] }

pub fn Course.is_full(self) -> Bool { @holes.size == max_holes }

pub fn Course.with_open_hole(self, hole: Hole) -> Course {
  claim result.open_hole() == hole and result.holes.size == @holes.size
  claim every i, other in @holes { i == @open or result.holes[i] == other }

  var holes = copy @holes
  holes[@open] = hole
  Course { ..self, holes }
}

// The new hole goes last, and is opened.
pub fn Course.with_added(self, hole: Hole) -> Course? {
  claim (result is none) == (@holes.size == 18)
  claim if result is some(course) {
    course.holes == @holes + [hole] and course.open == @holes.size
  }

  if @is_full() { return none }
  Course { holes: @holes + [hole], open: @holes.size }
}

// Returns none if it's the only one.
pub fn Course.without_open_hole(self) -> Course? {
  claim (result is none) == (@holes.size == 1)
  claim if result is some(course) {
    course.holes.size == @holes.size - 1 and every i, hole in course.holes {
      hole == @holes[if i < @open { i } else { i + 1 }]
    }
  }

  if @holes.size == 1 { return none }
  Course { holes: @holes[..@open] + @holes[@open + 1..], open: min(@open, @holes.size - 2) }
}

// Takes the holes that another tab has saved. A hole's number changes when one before it comes or
// goes, so the open one is looked for.
pub fn Course.with_holes_of(self, saved: Course) -> Course {
  claim result.holes == saved.holes

  // The open hole stays open, whether it was what they edited, or they left it alone.
  spec are_others_alike = saved.holes.size == @holes.size
    and every i, hole in @holes { i == @open or saved.holes[i] == hole }
  claim if are_others_alike {
    result.open == @open
  } else if saved.holes.has(@open_hole()) {
    result.open_hole() == @open_hole()
  }

  by_number = Course { ..saved, open: min(@open, saved.holes.size - 1) }
  hole = by_number.open_hole()
  if hole == @open_hole() or @with_open_hole(hole) == by_number { return by_number }
  Course { ..saved, open: saved.holes.find(@open_hole()) else by_number.open }
}

// Opens the hole that has been changed or brought back since `before`, if one has.
pub fn Course.opened_at_change(self, before: Course) -> Course {
  claim result.holes == @holes

  if @holes.size < before.holes.size { return self }
  for i, hole in @holes {
    if before.holes.get(i) != hole { return Course { ..self, open: i } }
  }

  self
}
