// The strip under the plan, which has the exact figures of whatever is selected.
import icons { Icon }
import widgets/toasts
import ../rules/arc { Arc }
import ../rules/carpentry
import ../rules/handles { Handle }
import ../rules/layout { max_rails }
import ../rules/tape
import ../rules/vector { Vector, nearest_quarters }
import ../state/workshop
import ./figure_field { FigureField }

pub view Inspector() {
  <section id="inspector" class="panel" aria-label="Selection" tabindex="-1">
    if workshop.selected is some(handle) {
      <h2>{handle.title()}</h2>
      match handle {
        :bend(index) | :board(index) => <RailFields key={index} index={index}/>
        :tee | :cup | :stake(_) => <PlaceFields key={handle.title()} handle={handle}/>
      }
      <small class="way-in muted"><kbd>"Enter"</kbd> " to edit"</small>
    } else {
      <p class="muted">
        "Drag "
        <span class="bend" role="img" aria-label="a round knob"></span>
        " to bend a rail, and "
        <span class="stake" role="img" aria-label="a square stake"></span>
        " to move its end. The tee and the cup move too. Can you widen the gold?"
      </p>
    }
    <button class="add" disabled={workshop.layout.rails.size == max_rails} on.click={add_rail()}>
      <Icon name={icons.plus}/>"Add a rail"
    </button>
  </section>
}

view PlaceFields(handle: Handle) {
  live place = handle.position(workshop.layout)

  fn move_to(x: F64, y: F64) {
    if not workshop.nudge(handle, Vector { x, y } - @place) { refuse() }
  }

  <Inches label="From left">
    <FigureField figure={:from_left} shown="{@place.x}" on.accept={move_to(value, @place.y)}/>
  </Inches>
  <Inches label="From top">
    <FigureField figure={:from_top} shown="{@place.y}" on.accept={move_to(@place.x, value)}/>
  </Inches>
}

view RailFields(index: Int) {
  live arc = Arc(workshop.layout.rails[index])
  live split = carpentry.with_rail_split(workshop.layout, index)

  fn set_bow(bow: F64) {
    workshop.set_layout(
      handles.bowed(workshop.layout, index, nearest_quarters(bow)) else return refuse()
    )
  }

  <Inches label="Bow">
    <FigureField figure={:bow} shown="{@arc.bow}" on.accept={set_bow(value)}/>
  </Inches>
  <p class="facts" class.danger={workshop.layout.unbuildable().has(index)}>
    <span>"{tape.long(@arc.length())} long"</span>
    <span>
      if @arc.circle is some(circle) { "{tape.radius(circle.radius)} radius" } else { "straight" }
    </span>
  </p>
  <button
    class="ghost"
    disabled={@split is none}
    on.click={workshop.set_layout(@split else return)}
  >
    <Icon name={icons.scissors}/>"Split"
  </button>
  <button class="ghost" on.click={remove_selected_rail()}>
    <Icon name={icons.trash_2}/>"Remove"
  </button>
}

view Inches(label: Str, children: view()) {
  <label>{label} <span class="input">children() <span>"in"</span></span></label>
}

fn refuse() {
  toasts.show("That would take a rail off the plot, or make one too short.", kind: :warning)
}

fn add_rail() {
  next = carpentry.with_new_rail(workshop.layout) else return
  workshop.set_layout(next)
  if workshop.layout == next { workshop.select(:board(next.rails.size - 1)) }
}

pub fn remove_selected_rail() {
  if workshop.selected is some(:bend(index) | :board(index)) {
    workshop.set_layout(carpentry.without_rail(workshop.layout, index))
  }
}
