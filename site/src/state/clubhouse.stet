// The course, which is kept in the browser, and its history.
import json
import storage
import extra/undo
import widgets/toasts
import ../rules/course { Course }

const key = "course"

// After a failed save, the slot has what it couldn't save, and stops hearing other tabs. So it's
// only read as the page opens, and from then on the storage itself is.
live saved = storage.slot(key, Course.sample())
live other_tabs = storage.watch(key, on.outside_change: hear_other_tab())

// This is a copy of what's saved, so that work can go on if the browser's storage is full.
pub var course = @saved.value
var history = undo.History<Course>.new()

// The course as this tab last saved or read it. A difference in the storage is another tab's work,
// and one in `course` is work that hasn't been saved.
var known = @saved.value

pub live hole = @course.open_hole()

// This changes whenever another hole is opened, even one that has taken a deleted hole's number.
pub live hole_place = (@course.open, @course.holes.size)

pub live can_undo = @history.can_undo()
pub live can_redo = @history.can_redo()

// Makes a change as one step that can be undone. Returns false if it gave way to another tab's.
pub fn set_course(next: Course, keeps_unreadable_save: Bool = false) -> ignorable Bool {
  if next == @course { return true }
  @history.record(replace(edit @course, next))
  save(keeps_unreadable_save)
  next == @course
}

pub fn open(index: Size) {
  @course.open = index
  save(keeps_unreadable_save: true)
}

pub fn step_back() {
  var earlier = copy @course
  if @history.undo(edit earlier) { step_to(earlier) }
}

pub fn step_forward() {
  var later = copy @course
  if @history.redo(edit later) { step_to(later) }
}

fn step_to(next: Course) {
  @course = next.opened_at_change(@course)
  save()
}

type Stored = nothing | unreadable | readable(Course)

fn stored() -> Stored {
  text = Storage.get(:local, key) else return :nothing
  :readable(json.try_decode<Course>(text) else return :unreadable)
}

// What's been saved wins. A tab that was asleep may not have heard of it, so each save looks first.
// With `keeps_unreadable_save`, nothing is saved over a course that can't be read.
pub fn save(keeps_unreadable_save: Bool = false) {
  match stored() {
    :readable(theirs) => adopt(theirs)
    :unreadable if keeps_unreadable_save => return
    :unreadable | :nothing => {}
  }

  @saved.set(@course)
  if not @saved.has_failed { @known = @course }
}

fn hear_other_tab() {
  match stored() {
    :readable(theirs) => adopt(theirs)
    :nothing => save()  // The storage has been cleared, so this tab has the only copy.
    :unreadable => {}
  }
}

// Each tab keeps its own hole open. The history has to go, or Undo would erase the other tab's
// work.
fn adopt(theirs: Course) {
  if theirs.has_same_work(@known) { return }
  has_unsaved_work = not @course.has_same_work(@known)
  @known = theirs
  if theirs.has_same_work(@course) { return }
  @course = @course.with_work_of(theirs)
  @history.clear()

  // This stays until it's dismissed, since the volunteer is looking at the other tab.
  if has_unsaved_work {
    toasts.show(
      "Another tab changed the course, so the changes that couldn't be saved here were dropped.",
      kind: :warning,
      duration: 0s,
    )
  }
}

task warn_if_unreadable {
  if @saved.is_unreadable {
    toasts.show(
      "Your saved course couldn't be read, so these are the sample holes."
        + " Changing them will replace it.",
      kind: :error,
    )
  }
}
