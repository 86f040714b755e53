// The fan of putts for the hole that's being worked on. It's fired on another core, so that
// dragging stays smooth, and is a moment behind the plan after each change.
import worker
import ../rules/green { Green }
import ../rules/layout { Layout }
import ../rules/survey { Survey }
import ../rules/trails { Trails }
import ./workshop

pub data Report { green: Green, survey: Survey, trails: Trails }

data Firing { layout: Layout, report: Report? }

var latest = fire(workshop.layout)

// This is none if the tee or the cup is obstructed.
pub live report = @latest.report
pub live is_stale = @latest.layout != workshop.layout

// The report is always a little stale during a drag, so it only fades at other times.
pub live is_awaited = @is_stale and not workshop.is_dragging

// A firing isn't stopped by the next change, or none would finish during a drag.
task keep_up {
  loop {
    await until @is_stale
    layout = workshop.layout
    firing = await worker.run(() => fire(layout))
    @latest = firing else fire(layout)
  }
}

fn fire(layout: Layout) -> Firing { Firing { layout, report: report_on(layout) } }

fn report_on(layout: Layout) -> Report? {
  (green, survey) = (try Green.of(layout), try Survey.of(layout))
  Report { trails: Trails(green, survey), green, survey }
}
