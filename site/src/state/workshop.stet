// The hole that's being worked on, and the changes to it.
import extra/undo
import ../rules/carpet { Carpet }
import ../rules/handles { Handle, knobs, stakes }
import ../rules/layout { Layout }
import ../rules/patterns { Pattern }
import ../rules/vector { Vector }

// `origin` is where the pointer went down, in pixels. The drag is always worked out from the
// settled layout, so nothing is lost by going too far and coming back, and canceling just drops the
// draft.
data Drag { handle: Handle, pointer: Int, origin: Vector, draft: Layout? = none }

// A press that moves fewer pixels than this is only a click.
const least_drag = 3.0

var settled = Pattern.rainbow.layout()
var history = undo.History<Layout>.new()
var drag: Drag? = none
var chosen: Handle? = none

pub live layout = @drag?.draft else @settled
pub live carpet = Carpet(@layout)
pub live is_dragging = @drag is not none
pub live can_undo = @history.can_undo()
pub live can_redo = @history.can_redo()

// The stakes are numbered differently while one is held over another.
pub live selected: Handle? = if knobs(@layout) == knobs(@settled) { @chosen } else { none }

// Makes a change as one step that can be undone.
pub fn set_layout(next: Layout) {
  before = copy @settled
  @history.change(edit @settled, it => it = next)
  after_change(before)
}

pub fn step_back() {
  if @is_dragging { return cancel_drag() }
  before = copy @settled
  @history.undo(edit @settled)
  after_change(before)
}

pub fn step_forward() {
  before = copy @settled
  @history.redo(edit @settled)
  after_change(before)
}

// A handle is a position in a list, so it means something else once rails or stakes come or go.
fn after_change(before: Layout) {
  @drag = none
  if knobs(before) != knobs(@settled) { @chosen = none }
}

pub fn select(handle: Handle?) {
  if not @is_dragging { @chosen = handle }
}

// Returns false if there's no room for the move.
pub fn nudge(handle: Handle, offset: Vector) -> Bool {
  target = (handle.position(@settled) + offset).nearest_spot()
  set_layout(handle.moved(@settled, offset) else return false)

  // A stake that lands on another may get a new number.
  if handle is :stake(_) {
    @chosen = stakes(@settled).find(target).map(i => Handle.stake(i))
  }

  true
}

pub fn grab(handle: Handle, pointer: Int, origin: Vector) {
  if @is_dragging { return }
  @chosen = handle
  @drag = Drag { handle, pointer, origin }
}

pub fn drag_to(pointer: Int, place: Vector, inches_per_pixel: F64) {
  if edit @drag is some(drag) and drag.pointer == pointer {
    offset = place - drag.origin
    if drag.draft is none and offset.length() < least_drag { return }
    drag.draft = drag.handle.dragged(@settled, offset * inches_per_pixel) else return
  }
}

pub fn release(pointer: Int) {
  if @drag?.pointer == pointer { set_layout(copy @layout) }
}

pub fn cancel_drag() { @drag = none }
