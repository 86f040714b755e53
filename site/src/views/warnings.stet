// What has to be put right before the hole is built.
import ../rules/layout { Layout, rail_letter }
import ../state/workshop

// Says which rails are unbuildable, if any are.
pub fn too_tight(layout: Layout) -> Text? {
  letters = layout.unbuildable().map(rail_letter)
  if letters.is_empty() { return none }
  subject = if letters is [only] { "Rail {only} is" } else { "Rails {letters.join(", ")} are" }
  "{subject} bent tighter than a {layout.materials.bend_limit}-inch radius."
}

pub view Warnings() {
  if too_tight(workshop.layout) is some(rails) {
    <div class="notice unbuildable" role="status">
      <p><strong>"Unbuildable."</strong> " {rails}"</p>
      <button class="small" on.click={workshop.set_layout(workshop.layout.eased())}>
        "Ease to fit"
      </button>
    </div>
  }
  if workshop.is_shut_off {
    <div class="notice" role="status">
      <p><strong>"The cup is shut off."</strong> " No ball can get to it from the tee."</p>
    </div>
  }
  if not workshop.carpet.is_enclosed() {
    <div class="notice" role="status">
      <p>
        <strong>"There's a gap in the rails."</strong> " A ball that leaves the plot is a miss."
      </p>
    </div>
  }
}
