// The frame of the build sheet and of the lumber order. Both are on the screen, but only one is
// printed at a time.
import icons { Icon }
import ../state/paper { Document }

pub view Printout(
  document: Document,
  heading: Str,
  button_label: Str,
  children: view(),
  on.print,
  ...section,
) {
  <section class="panel printout" class.screen-only={paper.chosen != document} tabindex="-1" ...>
    <header>
      <h2>{heading}</h2>
      <button class="screen-only" on.click={on.print()}>
        <Icon name={icons.printer}/>{button_label}
      </button>
    </header>
    children()
  </section>
}
