import widgets/toasts
import ../rules/figures { Figure }
import ./sight

// The field's value is text, since one that's a number refuses an entry without saying its range.
pub view FigureField(figure: Figure, shown: Str, on.accept: F64) {
  fn submit(typed: Str) {
    number = figure.read(typed)
      else return toasts.show("{figure.label}: {figure.advice()}", kind: :warning)
    on.accept(number)
  }

  <input
    aria-label={figure.label}
    type="number"
    step={figure.grain.step}
    value={shown}
    on.change={submit(value)}
    on.keydown={
      if event.key is "ArrowUp" | "ArrowDown" and not sight.shows_focused_field() {
        sight.scroll_instead(event)
      }
    }
  />
}
