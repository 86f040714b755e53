// The course, which is kept in the browser, and its history.
import storage
import extra/undo
import widgets/toasts
import ../rules/course { Course }

live saved = storage.slot("course", Course.sample(), on.outside_change: adopt_saved())

// This is a copy of what's saved, so that work can go on if the browser's storage is full.
pub var course = @saved.value
var history = undo.History<Course>.new()

pub live hole = @course.open_hole()

// This changes whenever another hole is opened, even one that has taken a deleted hole's number.
pub live hole_place = (@course.open, @course.holes.size)

pub live can_undo = @history.can_undo()
pub live can_redo = @history.can_redo()

// Makes a change as one step that can be undone.
pub fn set_course(next: Course) {
  if next == @course { return }
  @history.record(replace(edit @course, next))
  @saved.set(@course)
}

pub fn open(index: Size) {
  @course.open = index
  @saved.set(@course)
}

pub fn step_back() {
  var earlier = copy @course
  if @history.undo(edit earlier) { step_to(earlier) }
}

pub fn step_forward() {
  var later = copy @course
  if @history.redo(edit later) { step_to(later) }
}

fn step_to(next: Course) {
  @course = next.opened_at_change(@course)
  @saved.set(@course)
}

// Each tab keeps its own hole open. The history has to go, or Undo would erase the other tab's
// work.
fn adopt_saved() {
  // If the storage has been cleared, this tab has the only copy.
  theirs = @saved.found else return @saved.set(@course)
  if theirs.holes == @course.holes { return }
  @course = @course.with_holes_of(theirs)
  @history.clear()
}

task warn_if_unreadable {
  if @saved.is_unreadable {
    toasts.show("Your saved course couldn't be read, so these are the sample holes.", kind: :error)
  }
}
