// A link holds a whole hole after its #, so it needs no server.
import browser
import codec
import json { Json }
import router
import widgets/toasts
import ../rules/arc { Arc }
import ../rules/course { Hole, Name }
import ../rules/layout { Layout }
import ./clubhouse

const prefix = "hole="

// A link's rails may be this many inches off the plot, since splitting one can leave it a hair off.
const leeway = 1.0

// A hole's tick belongs to the course that it's in, so a link leaves it out.
data Shared { name: Name, layout: Layout }
Shared is Json

fn Shared.of(hole: Hole) -> Shared { Shared { name: hole.name, layout: hole.layout } }

pub action copy_link() {
  skip if running

  here = window.location.href
  link = "{here.cut('#').0}#{prefix}{codec.base64_url(json.encode(Shared.of(clubhouse.hole)))}"
  if await Clipboard.write(link) {
    toasts.show("The link is copied. Whoever opens it gets a copy of this hole.", kind: :success)
  } else {
    toasts.show("This browser wouldn't copy the link.", kind: :error)
  }
}

task follow_link {
  restart on router.fragment()

  fragment = router.fragment()
  receive(fragment.strip_prefix(prefix) else return)

  // Otherwise a reload would add the hole again, once it had been changed.
  router.replace("#")
}

// A shared hole is added to the course, and never replaces one.
fn receive(code: Str) {
  shared =
    decode(code) else return toasts.show("That link is damaged. Ask for it again.", kind: :error)
  if clubhouse.course.holes.map(Shared.of).find(shared) is some(index) {
    return clubhouse.open(index)
  }

  hole = Hole { name: shared.name, layout: shared.layout }
  course = clubhouse.course.with_added(hole) else return toasts.show(
    "Your course is full. Delete a hole, and open the link again.",
    kind: :error,
  )

  // This may run as the page opens, before anyone has read that a change would replace their save.
  if clubhouse.set_course(course, keeps_unreadable_save: true) {
    toasts.show("{hole.name} was added to your course.", kind: :success)
  }
}

fn decode(code: Str) -> Shared? {
  bytes = try codec.from_base64(code)
  shared = try json.try_decode<Shared>(try bytes.utf8())

  // This isn't a rule of the type, since a course that was saved with such a rail has to open.
  if shared.layout.rails.all(rail => Arc(rail).is_on_plot(leeway: leeway)) { shared } else { none }
}
