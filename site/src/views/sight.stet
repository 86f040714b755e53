// What the volunteer can see just now. The arrows, Delete and Backspace change nothing else.
import browser
import page { Rect }
import ../rules/arc { Arc }
import ../rules/handles { Handle }
import ../rules/layout { Layout }
import ../rules/vector { Vector }
import ../state/workshop
import ./scenery { margin, view_width }

// This is how many pixels a browser scrolls for an arrow key.
const scroll_step = 40

pub fn shows_selected() -> Bool {
  handle = workshop.selected else return false
  (some(plan), some(frame)) = (page.rect("#plan"), page.rect("#plan-frame")) else return false
  pixels_per_inch = plan.width / F64(view_width)
  screen = window_box()

  // When the plan is zoomed in, its frame hides some of it.
  points_of(handle, workshop.layout).any(point => {
    x = plan.x + (point.x + F64(margin)) * pixels_per_inch
    y = plan.y + (point.y + F64(margin)) * pixels_per_inch
    contains(screen, x, y) and contains(frame, x, y)
  })
}

// A rail that was picked by its board is in sight if any of it is.
fn points_of(handle: Handle, layout: Layout) -> List<Vector> {
  :board(index) = handle else return [handle.position(layout)]
  arc = Arc(layout.rails[index])
  List.filled_by(101, i => arc.point_at(F64(i) / 100.0))
}

// On a narrow screen, a field can go up under the plan.
pub fn shows_focused_field() -> Bool {
  (some(field), some(frame)) = (page.rect(":focus"), page.rect("#plan-frame")) else return false
  field.overlaps(window_box()) and not contains(frame, field.x, field.y + field.height)
}

// A step in one of the strip's fields moves what's selected.
pub fn shows_step() -> Bool {
  shows_focused_field() and (shows_selected() or not page.exists("#inspector :focus"))
}

// A field keeps the arrows for itself, so the browser wouldn't scroll for them.
pub fn scroll_instead(event: KeyEvent) {
  event.prevent_default()
  if event.key == "ArrowUp" { window.scroll_by(0, -scroll_step) }
  if event.key == "ArrowDown" { window.scroll_by(0, scroll_step) }
}

pub fn is_in_sheet_or_order() -> Bool { page.exists(":is(#sheet, #order):focus-within") }

fn window_box() -> Rect {
  (width, height) = Window.size()
  Rect { x: 0.0, y: 0.0, width: F64(width), height: F64(height) }
}

fn contains(box: Rect, x: F64, y: F64) -> Bool {
  box.x <= x <= box.x + box.width and box.y <= y <= box.y + box.height
}
