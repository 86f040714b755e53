// What goes on paper. That's the build sheet, except when the order has just been asked for.
pub var has_order = false

pub action print_order() {
  restart if running

  @has_order = true
  await next_draw()
  Window.print()

  // A phone lays out its pages after that call has returned, and again if the paper is changed. So
  // the order stays until the volunteer is back on the page.
  await Window.wait_for(["focus", "pointerdown", "keydown"])
  @has_order = false
}

pub fn choose_sheet() { @has_order = false }
