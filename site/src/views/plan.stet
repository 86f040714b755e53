// The hole from above.
import browser
import extra/zoomable { Zoomable }
import ../state/workshop
import ./knobs { Grips, Knobs, nudge_by_key, pointer_place }
import ./paths
import ./putts { Balls, ChosenPutt, Trails }
import ./scenery { Cup, Ground, Rails, Tee }

// The whole drawing follows a drag, since a stake's own knob goes when it joins another.
pub view Plan() {
  <Zoomable id="plan-frame" label="Plan of the hole" most={4.0} class="frame">
    <svg
      id="plan"
      viewBox={scenery.view_box}
      tabindex="-1"
      class.dragging={workshop.is_dragging}
      on.pointerdown={press(event)}
      on.pointermove={follow(event)}
      on.pointerup={workshop.release(event.id)}
      on.pointercancel={workshop.cancel_drag()}
      on.keydown={nudge_by_key(event)}
    >
      <Ground/>
      <path class="carpet" d={paths.over(workshop.carpet)}/>
      <Trails/>
      <ChosenPutt/>
      <Grips/>
      <Rails layout={workshop.layout}/>
      <Tee spot={workshop.layout.tee}/>
      <Cup spot={workshop.layout.cup}/>
      <Balls/>
      <Knobs/>
    </svg>
  </Zoomable>
}

// A press that no knob took is left to pan the picture.
fn press(event: PointerEvent) {
  if workshop.is_dragging { event.stop_propagation() }
  select_pressed(event.touch or event.pen)
}

// Only a mouse's press ends an entry by itself. A new selection would remove the field, and lose
// what was typed, so the focus has to leave it first.
action select_pressed(is_touch: Bool) {
  restart if running

  if is_touch {
    // `Window.focus` would scroll the page under the finger.
    document.query_selector("#plan")?.focus(prevent_scroll: true)
    await next_draw()
  }

  workshop.select_held()
}

fn follow(event: PointerEvent) {
  workshop.drag_to(event.id, pointer_place(event), F64(scenery.view_width) / event.width)
}

// A button that's let go in another window is never reported.
task drop_on_blur {
  loop {
    await Window.wait_for(["blur"])
    workshop.cancel_drag()
  }
}
