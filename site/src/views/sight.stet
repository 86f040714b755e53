// When the arrows, Delete and Backspace may change something: only if the volunteer can see it.
// Every handler of those keys asks `admits` first, and tests nothing of its own.
import browser
import page { Rect }
import ../rules/arc { Arc }
import ../rules/handles { Handle }
import ../rules/layout { Layout }
import ../rules/vector { Vector }
import ../state/workshop
import ./scenery { margin, view_width }

// This is how many pixels a browser scrolls for an arrow key.
const scroll_step = 40

// A rail is tried at the ends of this many equal parts. Even the longest then has a point about
// every five inches, so only a sliver that's in sight can be missed, and a miss changes nothing.
const rail_parts = 100

pub type KeyChange =
  | nudge        // An arrow on the plan, which moves what's selected.
  | remove_rail  // Delete or Backspace, anywhere but in a field.
  | step         // Up or Down in a figure's field.
  | edit_field   // Delete or Backspace in a figure's field, or an arrow in a list.

// This is the whole rule.
fn is_allowed(change: KeyChange) -> Bool {
  match change {
    :nudge => shows_selected()
    :remove_rail => shows_selected() and not has_focus_in("#sheet, #order")
    :edit_field => shows_focused_field()

    // A step in the strip under the plan also moves what's selected.
    :step => shows_focused_field() and (shows_selected() or not has_focus_in("#inspector"))
  }
}

// Whether this key may make its change. If it may not, it's kept from a field that has the focus,
// and Up and Down scroll the page.
pub fn admits(change: KeyChange, event: KeyEvent) -> ignorable Bool {
  if is_allowed(change) { return true }
  if change is :step | :edit_field { scroll_instead(event) }
  false
}

fn shows_selected() -> Bool {
  handle = workshop.selected else return false
  (some(plan), some(frame)) = (page.rect("#plan"), page.rect("#plan-frame")) else return false
  pixels_per_inch = plan.width / F64(view_width)
  screen = window_box()

  // When the plan is zoomed in, its frame hides some of it.
  points_of(handle, workshop.layout).any(point => {
    x = plan.x + (point.x + F64(margin)) * pixels_per_inch
    y = plan.y + (point.y + F64(margin)) * pixels_per_inch
    contains(screen, x, y) and contains(frame, x, y)
  })
}

// A rail that was picked by its board is in sight if any of it is.
fn points_of(handle: Handle, layout: Layout) -> List<Vector> {
  :board(index) = handle else return [handle.position(layout)]
  arc = Arc(layout.rails[index])
  List.filled_by(rail_parts + 1, i => arc.point_at(F64(i) / F64(rail_parts)))
}

// On an upright phone, the plan stays at the top of the screen, and fields go up under it. It's
// wider than any field, whose bottom goes under last, so one bottom corner tells if all of it has.
fn shows_focused_field() -> Bool {
  (some(field), some(frame)) = (page.rect(":focus"), page.rect("#plan-frame")) else return false
  field.overlaps(window_box()) and not contains(frame, field.x, field.y + field.height)
}

fn has_focus_in(selector: Str) -> Bool { page.exists(":is({selector}):focus-within") }

// A field keeps the arrows for itself, so the browser wouldn't scroll for them.
fn scroll_instead(event: KeyEvent) {
  event.prevent_default()
  if event.key == "ArrowUp" { window.scroll_by(0, -scroll_step) }
  if event.key == "ArrowDown" { window.scroll_by(0, scroll_step) }
}

fn window_box() -> Rect {
  (width, height) = Window.size()
  Rect { x: 0.0, y: 0.0, width: F64(width), height: F64(height) }
}

fn contains(box: Rect, x: F64, y: F64) -> Bool {
  box.x <= x <= box.x + box.width and box.y <= y <= box.y + box.height
}
