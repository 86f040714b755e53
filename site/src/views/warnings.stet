// The boxes that tell of a hole's faults.
import ../rules/course { Hole }
import ../rules/faults
import ../state/workshop

// These are for the open hole. That it's not playable is told in place of its rating instead.
pub view Warnings() {
  for fault in workshop.open_faults if fault is not :not_playable(_) key fault.title() {
    is_unbuildable = fault is :unbuildable(_, _)
    <div class="notice" class.unbuildable={is_unbuildable} role="status">
      <p><strong>"{fault.title()}."</strong> " {fault.detail()}"</p>
      if is_unbuildable {
        <button class="small screen-only" on.click={workshop.set_layout(workshop.layout.eased())}>
          "Ease to fit"
        </button>
      }
    </div>
  }
}

// This names a hole at the top of the lumber order, if it has a serious fault.
pub view OrderWarning(number: Int, hole: Hole) {
  live told = faults.serious(hole.layout).map(fault => fault.in_brief())

  if not @told.is_empty() {
    <p class="fault">
      <strong>"Hole {number}, {hole.name}."</strong> " {@told.join(" ")} It's still counted."
    </p>
  }
}
