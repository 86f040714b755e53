// The hole that's being worked on, and the changes to it.
import ../rules/carpet { Carpet }
import ../rules/course { Hole }
import ../rules/faults
import ../rules/handles { Handle, knobs, stakes }
import ../rules/layout { Layout }
import ../rules/vector { Vector }
import ./clubhouse

// `origin` is where the pointer went down, in pixels. The drag is always worked out from the
// settled layout, so nothing is lost by going too far and coming back, and canceling just drops the
// draft.
data Drag { handle: Handle, pointer: Int, origin: Vector, from: Layout, draft: Layout? = none }

data Choice { handle: Handle, hole: (Size, Int), knobs: List<Handle> }

// A press that moves fewer pixels than this is only a click.
const least_drag = 3.0

var drag: Drag? = none
var choice: Choice? = none

live settled = clubhouse.hole.layout
pub live layout = if @is_dragging { @drag?.draft else @settled } else { @settled }
pub live carpet = Carpet(@layout)
pub live open_faults = faults.all(@layout, @carpet)

// A hole that has this fault gets no rating.
pub live not_playable = @open_faults.first_where(fault => fault is :not_playable(_))

// A drag is over if something else changes the layout under it, such as another tab.
pub live is_dragging = @drag?.from == @settled

// A handle is a position in a list, so it means something else on another hole, or once rails or
// stakes have come or gone.
pub live selected: Handle? = if @choice is some(made) and made == choice_of(made.handle) {
  made.handle
} else {
  none
}

fn choice_of(handle: Handle) -> Choice {
  Choice { handle, hole: clubhouse.hole_place, knobs: knobs(@layout) }
}

// A change ends a drag, unless that hasn't moved yet and its handle still means the same. That's so
// a finger can end a typed entry, and go on to drag.
pub fn set_layout(next: Layout) {
  if @drag is some(drag) and drag.draft is none and knobs(drag.from) == knobs(next) {
    @drag = Drag { ..drag, from: next }
  } else {
    @drag = none
  }

  clubhouse.set_course(clubhouse.course.with_open_hole(Hole { ..clubhouse.hole, layout: next }))
}

pub fn select(handle: Handle?) {
  if not @is_dragging { @choice = handle.map(it => choice_of(it)) }
}

pub fn select_held() {
  @choice = if @is_dragging and @drag is some(drag) {
    Choice { ..choice_of(drag.handle), knobs: knobs(drag.from) }
  } else {
    none
  }
}

// Returns false if there's no room for the move.
pub fn nudge(handle: Handle, offset: Vector) -> Bool {
  target = (handle.position(@settled) + offset).nearest_spot()
  set_layout(handle.moved(@settled, offset) else return false)

  // A stake that lands on another may get a new number.
  if handle is :stake(_) {
    select(stakes(@settled).find(target).map(i => Handle.stake(i)))
  }

  true
}

pub fn grab(handle: Handle, pointer: Int, origin: Vector) {
  if @is_dragging { return }
  @drag = Drag { handle, pointer, origin, from: @settled }
}

pub fn drag_to(pointer: Int, place: Vector, inches_per_pixel: F64) {
  if edit @drag is some(drag) and drag.pointer == pointer {
    offset = place - drag.origin
    if drag.draft is none and offset.length() < least_drag { return }
    drag.draft = drag.handle.dragged(drag.from, offset * inches_per_pixel) else return
  }
}

pub fn release(pointer: Int) {
  if @drag?.pointer != pointer { return }
  set_layout(copy @layout)
  @drag = none
}

pub fn cancel_drag() { @drag = none }
