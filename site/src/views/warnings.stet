// What has to be put right before the hole is built.
import ../rules/layout { rail_letter }
import ../state/workshop

pub view Warnings() {
  live letters = workshop.layout.unbuildable().map(rail_letter)
  live limit = workshop.layout.materials.bend_limit

  if not @letters.is_empty() {
    subject = if @letters is [only] { "Rail {only} is" } else { "Rails {@letters.join(", ")} are" }
    <div class="notice unbuildable" role="status">
      <p><strong>"Unbuildable."</strong> " {subject} bent tighter than a {@limit}-inch radius."</p>
      <button class="small" on.click={workshop.set_layout(workshop.layout.eased())}>
        "Ease to fit"
      </button>
    </div>
  }
  if workshop.is_shut_off {
    <div class="notice" role="status">
      <p><strong>"The cup is shut off."</strong> " No ball can get to it from the tee."</p>
    </div>
  }
  if not workshop.carpet.is_enclosed() {
    <div class="notice" role="status">
      <p>
        <strong>"There's a gap in the rails."</strong> " A ball that leaves the plot is a miss."
      </p>
    </div>
  }
}
