// The bar along the top of the page, and the keyboard's shortcuts.
import icons { Icon }
import widgets/shortcuts { Command }
import ../state/clubhouse
import ../state/paper
import ../state/sharing
import ../state/workshop
import ./holes { Holes }
import ./inspector { remove_selected_rail }
import ./lumber_order
import ./sight

type Shortcut = undo | redo | let_go | remove_rail

const commands: List<Command<Shortcut>> = [
  Command { id: :undo, label: "Undo", keys: "mod+z" },
  Command { id: :redo, label: "Redo", keys: "mod+shift+z" },
  Command { id: :let_go, label: "Cancel a drag", keys: "escape" },
  Command { id: :remove_rail, label: "Remove the rail", keys: "delete" },
  Command { id: :remove_rail, label: "Remove the rail", keys: "backspace" },
]

var listener = shortcuts.Listener()

pub fn run_shortcut(event: KeyEvent) {
  shortcut = @listener.press(event, commands) else return
  match shortcut {
    :undo if workshop.is_dragging => workshop.cancel_drag()
    :undo => clubhouse.step_back()
    :redo => clubhouse.step_forward()
    :let_go => workshop.cancel_drag()
    :remove_rail => if sight.admits(:remove_rail, event) { remove_selected_rail() }
  }
}

pub view Toolbar() {
  <header>
    <hgroup>
      <Icon name={icons.land_plot}/>
      <h1>"Mini Golf Bank Shots"</h1>
      <p>"See what drops before you cut the lumber"</p>
    </hgroup>
    <Holes/>
    <button class="small to-order" on.click={lumber_order.go_to()}>
      <Icon name={icons.clipboard_list}/>"Lumber order"
    </button>
    <div class="tools">
      <Tool label="Undo" disabled={not clubhouse.can_undo} on.click={clubhouse.step_back()}>
        <Icon name={icons.undo_2}/>
      </Tool>
      <Tool label="Redo" disabled={not clubhouse.can_redo} on.click={clubhouse.step_forward()}>
        <Icon name={icons.redo_2}/>
      </Tool>
      <Tool label="Copy a link to this hole" on.click={sharing.copy_link()}>
        <Icon name={icons.link}/>
      </Tool>
      <Tool label="Print the build sheet" on.click={paper.print_sheet()}>
        <Icon name={icons.printer}/>
      </Tool>
    </div>
  </header>
}

view Tool(label: Str, children: view(), ...button) {
  <button class="ghost icon on-green" aria-label={label} data-tip={label} ...>children()</button>
}
