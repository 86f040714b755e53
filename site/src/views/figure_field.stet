import browser
import widgets/toasts
import ../rules/figures { Figure }
import ./sight

// A figure's label, its field and its unit. `count` is in the figure's grain, such as cents or
// quarter inches, and so is what's accepted.
pub view FigureField(figure: Figure, count: Int, on.accept: Int) {
  live shown = figure.shown(count)

  fn submit(reading: F64?) {
    number = reading else return toasts.show("{figure.label}: {figure.advice()}", kind: :warning)
    on.accept(figure.count_of(number))
  }

  fn press_key(typed: Str, event: KeyEvent) {
    match event.key {
      "ArrowUp" => step(typed, 1.0, event)
      "ArrowDown" => step(typed, -1.0, event)
      "Backspace" | "Delete" => sight.admits(:edit_field, event)
      else => {}
    }
  }

  fn step(typed: Str, steps: F64, event: KeyEvent) {
    if event.ctrl or event.alt or event.meta { return }
    if not sight.admits(:step, event) { return }
    event.prevent_default()

    // Only a change event clears what was typed, and this step may leave the figure as it was.
    if document.active_element?.as<HTMLInputElement>() is some(field) { field.value = @shown }
    submit(figure.stepped(typed, steps))
  }

  <label class="figure">
    <span>
      {figure.label} if figure.hint() is some(hint) { <small>{hint}</small> }
    </span>
    <span class="input">
      // This is a text field, since a browser's number field drops the marks from 5'6 or 1/2 as
      // they're typed, and gives what's left. A phone's decimal keypad may have no minus sign.
      <input
        aria-label={figure.label}
        role="spinbutton"
        aria-valuenow={@shown}
        inputmode={if figure.least < 0 { "text" } else { "decimal" }}
        autocomplete="off"
        value={@shown}
        on.change={submit(figure.read(value))}
        on.keydown={press_key(value, event)}
      />
      <span>{figure.unit.symbol}</span>
    </span>
  </label>
}
