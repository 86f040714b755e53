// The tabs for the course's holes, and the menus that add and manage them.
import browser
import icons { Icon }
import page
import widgets/dialog { Dialog }
import widgets/menus { Menu, MenuItem }
import widgets/tabs { Tabs }
import widgets/toasts
import ../rules/course { Hole, Name, max_name_length }
import ../rules/patterns { Pattern }
import ../state/clubhouse

pub view Holes() {
  var is_renaming = false
  live holes = clubhouse.course.holes

  // Another tab may delete the hole that's being renamed, and then the name would go to the next.
  task stop_renaming {
    restart on clubhouse.hole

    @is_renaming = false
  }

  // A new name, or a new size of window, can also push the tab out of the row.
  task follow_open_tab {
    restart on clubhouse.course

    loop {
      await next_draw()
      reveal_open_tab()
      await Window.wait_for(["resize"])
    }
  }

  <nav>
    <Tabs
      id="holes"
      aria-label="Holes"
      items={List.filled_by(@holes.size, i => Size(i))}
      selected={clubhouse.course.open}
      on.select={clubhouse.open(value)}
    >
      view label(index) {
        <b>"{index + 1}"</b> <span class="name">" {@holes.get(index)?.name else ""}"</span>
      }
    </Tabs>
    <Menu
      class="ghost icon on-green"
      aria-label="New hole"
      data-tip="New hole"
      disabled={clubhouse.course.is_full()}
    >
      view label() { <Icon name={icons.plus}/> }
      for pattern in Pattern.all {
        <MenuItem on.click={add_pattern(pattern)}>{pattern.title}</MenuItem>
      }
      <MenuItem on.click={add(clubhouse.hole)}>"A copy of this hole"</MenuItem>
    </Menu>
    <Menu class="ghost icon on-green" aria-label="This hole" data-tip="Rename or delete">
      view label() { <Icon name={icons.ellipsis}/> }
      <MenuItem on.click={@is_renaming = true}>"Rename…"</MenuItem>
      <MenuItem disabled={@holes.size == 1} on.click={delete()}>"Delete this hole"</MenuItem>
    </Menu>
  </nav>
  if @is_renaming { <Rename on.close={@is_renaming = false}/> }
}

// `Window.scroll_into_view` would scroll the page too.
fn reveal_open_tab() {
  (some(row), some(tab)) =
    (page.rect("#holes"), page.rect("#holes [aria-selected='true']")) else return
  hidden_left = max(row.x - tab.x, 0.0)
  hidden_right = max(tab.x + tab.width - row.x - row.width, 0.0)
  document.query_selector("#holes")?.scroll_by(left: hidden_right.ceil() - hidden_left.ceil())
}

view Rename(on.close) {
  var typed: Text = clubhouse.hole.name
  live name = Name.of(@typed.trim())

  fn save() {
    hole = Hole { ..clubhouse.hole, name: @name else return }
    clubhouse.set_course(clubhouse.course.with_open_hole(hole))
    on.close()
  }

  <Dialog aria-label="Rename this hole" on.close={on.close()}>
    <form on.submit={save()}>
      <label>"Name" <input value={edit @typed} maxlength={max_name_length}/></label>
      <footer>
        <button type="button" on.click={on.close()}>"Cancel"</button>
        <button class="primary" disabled={@name is none}>"Rename"</button>
      </footer>
    </form>
  </Dialog>
}

fn add(hole: Hole) {
  clubhouse.set_course(clubhouse.course.with_added(hole) else return)
}

// A club builds all of its holes from much the same stuff.
fn add_pattern(pattern: Pattern) {
  var hole = Hole(pattern)
  hole.layout.materials = clubhouse.hole.layout.materials
  add(hole)
}

fn delete() {
  name = copy clubhouse.hole.name
  if clubhouse.set_course(clubhouse.course.without_open_hole() else return) {
    toasts.show("{name} was deleted. Undo brings it back.")
  }
}
