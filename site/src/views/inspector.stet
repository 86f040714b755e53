// The strip under the plan, which has the exact figures of whatever is selected.
import icons { Icon }
import widgets/toasts
import ../rules/arc { Arc }
import ../rules/carpentry
import ../rules/handles { Handle }
import ../rules/layout { max_rails }
import ../rules/pieces
import ../rules/plot { Spot }
import ../rules/tape
import ../rules/vector { Vector }
import ../state/workshop
import ./figure_field { FigureField }

pub view Inspector() {
  <section id="inspector" class="panel" aria-label="Selection" tabindex="-1">
    if workshop.selected is some(handle) {
      <h2>{handle.title()}</h2>
      match handle {
        :bend(index) | :board(index) => <RailFields key={index} index={index}/>
        :tee | :cup | :stake(_) => <PlaceFields key={handle.title()} handle={handle}/>
      }
      <small class="way-in muted"><kbd>"Enter"</kbd> " to edit"</small>
    } else {
      <p class="muted">
        "Drag "
        <span class="bend" role="img" aria-label="a round knob"></span>
        " to bend a rail, and "
        <span class="stake" role="img" aria-label="a square stake"></span>
        " to move its end. The tee and the cup move too. Can you widen the gold?"
      </p>
    }
    <button class="add" disabled={workshop.layout.rails.size == max_rails} on.click={add_rail()}>
      <Icon name={icons.plus}/>"Add a rail"
    </button>
  </section>
}

view PlaceFields(handle: Handle) {
  live spot = handle.position(workshop.layout).nearest_spot()

  fn move_to(next: Spot) {
    if not workshop.nudge(handle, Vector.at(next) - Vector.at(@spot)) { refuse() }
  }

  <FigureField figure={:from_left} count={@spot.x} on.accept={move_to(Spot { ..@spot, x: value })}/>
  <FigureField figure={:from_top} count={@spot.y} on.accept={move_to(Spot { ..@spot, y: value })}/>
}

view RailFields(index: Int) {
  live rail = workshop.layout.rails[index]
  live arc = Arc(@rail)
  live split = carpentry.with_rail_split(workshop.layout, index)

  fn set_bow(bow: Int) {
    workshop.set_layout(handles.bowed(workshop.layout, index, bow) else return refuse())
  }

  <FigureField figure={:bow} count={@rail.bow} on.accept={set_bow(value)}/>
  <p class="facts" class.danger={workshop.layout.unbuildable().has(index)}>
    <span>"{tape.in_feet(pieces.cut_length(@rail))} long"</span>
    <span>
      if @arc.circle is some(circle) { "{tape.radius(circle.radius)} radius" } else { "straight" }
    </span>
  </p>
  <button
    class="ghost"
    disabled={@split is none}
    on.click={workshop.set_layout(@split else return)}
  >
    <Icon name={icons.scissors}/>"Split"
  </button>
  <button class="ghost" on.click={remove_selected_rail()}>
    <Icon name={icons.trash_2}/>"Remove"
  </button>
}

fn refuse() {
  toasts.show("That would take a rail off the plot, or make one too short.", kind: :warning)
}

fn add_rail() {
  next = carpentry.with_new_rail(workshop.layout) else return
  workshop.set_layout(next)
  if workshop.layout == next { workshop.select(:board(next.rails.size - 1)) }
}

pub fn remove_selected_rail() {
  if workshop.selected is some(:bend(index) | :board(index)) {
    workshop.set_layout(carpentry.without_rail(workshop.layout, index))
  }
}
