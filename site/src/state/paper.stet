// What goes on paper. That's the build sheet, except when the order has just been asked for.
import ./fan

pub type Document = sheet | order

pub var chosen = Document.sheet

// The sheet has the rating on it, so this waits for the fan.
pub action print_sheet() {
  skip if running

  await until not fan.is_stale
  await print(:sheet)
}

pub action print_order() {
  restart if running

  await print(:order)

  // A phone lays out its pages after that call has returned, and again if the paper is changed. So
  // the order stays until the volunteer is back on the page.
  await Window.wait_for(["focus", "pointerdown", "keydown"])
  @chosen = :sheet
}

fn print(document: Document) {
  @chosen = document
  await next_draw()
  Window.print()
}
