// The handles on the plan, which move by the pointer or the arrow keys.
import ../rules/arc { Arc }
import ../rules/handles { Handle }
import ../rules/vector { Vector }
import ../state/workshop
import ./paths
import ./sight

// These go under the rails, and light them up.
pub view Grips() {
  for i, rail in workshop.layout.rails key i {
    <path
      class="grip"
      class.selected={workshop.selected == :board(i) or workshop.selected == :bend(i)}
      d={paths.along(Arc(rail))}
      on.pointerdown={grab(:board(i), event)}
    />
  }
}

pub view Knobs() {
  for handle in handles.knobs(workshop.layout) key handle.title() {
    <Knob handle={handle} position={handle.position(workshop.layout)}/>
  }
}

view Knob(handle: Handle, position: Vector) {
  <g
    id={id_of(handle)}
    class="knob"
    class.selected={workshop.selected == handle}
    transform={paths.moved_to(position)}
    role="button"
    tabindex="0"
    aria-label={if handle is :bend(_) { "{handle.title()} bend" } else { handle.title() }}
    on.focus={workshop.select(handle)}
    on.keydown={press_key(handle, event)}
    on.pointerdown={grab(handle, event)}
  >
    <circle class="halo" r="5.5"/>
    match handle {
      :stake(_) => <rect class="stake" x="-1.6" y="-1.6" width="3.2" height="3.2" rx="0.5"/>
      :bend(_) => <circle class="bend" r="2"/>
      else => {}
    }
  </g>
}

// Tab selects each knob that it passes, so it can't be the way from one to its figures.
fn press_key(handle: Handle, event: KeyEvent) {
  workshop.select(handle)
  if event.key is "Enter" | " " {
    event.prevent_default()
    Window.focus_match("#inspector input", 0)
  }
}

fn id_of(handle: Handle) -> HtmlName {
  match handle {
    :tee => "tee"
    :cup => "cup"
    :stake(i) => "stake-{i}"
    :bend(i) | :board(i) => "bend-{i}"
  }
}

pub fn pointer_place(event: PointerEvent) -> Vector {
  Vector { x: event.client_x, y: event.client_y }
}

fn grab(handle: Handle, event: PointerEvent) {
  if event.button == 0 { workshop.grab(handle, event.id, pointer_place(event)) }
}

// An arrow key moves whatever is selected by an inch, or by a quarter with Shift held.
pub fn nudge_by_key(event: KeyEvent) {
  handle = workshop.selected else return
  (x, y) = match event.key {
    "ArrowLeft" => (-1.0, 0.0)
    "ArrowRight" => (1.0, 0.0)
    "ArrowUp" => (0.0, -1.0)
    "ArrowDown" => (0.0, 1.0)
    else => return
  }

  if not sight.admits(:nudge, event) { return }
  event.prevent_default()
  event.stop_propagation()
  _ = workshop.nudge(handle, Vector { x, y } * if event.shift { 0.25 } else { 1.0 })
  if workshop.selected is some(now) and now != handle { Window.focus(id_of(now)) }
}
