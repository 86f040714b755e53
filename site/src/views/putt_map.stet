// A map of the fan, with a column for each aim and a row for each strength.
import ../rules/cup { Outcome }
import ../rules/green { aim_count }
import ../rules/runs { Run, stretches }
import ../rules/speed { hardest, strength_count }
import ../rules/survey { Opening, Putt, Survey }
import ../rules/tape
import ../state/fan
import ../state/putting
import ./map_window { MapWindow, Sweep, tick_label }

pub view PuttMap() {
  var sweep = Sweep.wide

  <section id="putt-map" class="panel" aria-label="Which putts drop">
    <header>
      <h2>"Which putts drop"</h2>
      <ul class="legend">
        <li class="widest">"Widest run"</li>
        <li class="drops">"Drops"</li>
        <li class="rolls-over">"Too fast, rolls over"</li>
      </ul>
      <div class="segmented" role="group" aria-label="Angles shown">
        for choice in Sweep.all {
          <button class="small" aria-pressed={choice == @sweep} on.click={@sweep = choice}>
            "{choice.degrees}°"
          </button>
        }
      </div>
    </header>
    if fan.report is some(report) {
      <Chart
        survey={report.survey}
        shown={MapWindow.around(report.survey.widest.middle().aim, @sweep)}
      />
    } else {
      <p class="muted">"There are no putts to map until the tee and the cup are clear."</p>
    }
  </section>
}

// From the keyboard, the sliders in try_putt.stet pick the same putts.
view Chart(survey: Survey, shown: MapWindow) {
  <div
    role="img"
    aria-label="The putts that drop, by aim and strength"
    class="chart"
    class.stale={fan.is_awaited}
  >
    <div class="strengths">
      for strength in [hardest, hardest / 2, 0] { <span>{tape.strength(strength)}</span> }
    </div>
    <svg
      viewBox="{shown.first} 0 {shown.size} {strength_count}"
      preserveAspectRatio="none"
      role="presentation"
      on.pointermove={if not event.touch { putting.hover(putt_under(event, shown)) }}
      on.pointerleave={putting.hover(none)}
      on.click={
        putting.pick(putt_under(event, shown))
        putting.play_one()
      }
    >
      for aim in shown.ticks() { <path class="tick" d="M{aim}.5 0V{strength_count}"/> }
      <path class="rolls-over" d={cells(survey, :rolls_over)}/>
      <path class="drops" d={cells(survey, :drops)}/>
      <path class="widest" d={widest_cells(survey.widest)}/>
      if putting.putt is some(putt) {
        <path
          class="cursor"
          d="M{putt.aim}.5 0V{strength_count}{bar(putt.strength, 0, aim_count)}"
        />
      }
    </svg>
    <div class="aims">
      for aim in shown.ticks() { <span>{tick_label(aim)}</span> }
    </div>
  </div>
}

fn putt_under(event: PointerEvent, shown: MapWindow) -> Putt {
  column = (event.x / event.width * F64(shown.size)).to_int_clamped(0, shown.size - 1)
  row = (event.y / event.height * F64(strength_count)).to_int_clamped(0, hardest)
  Putt { aim: shown.first + column, strength: hardest - row }
}

fn bar(strength: Int, start: Int, size: Int) -> Text { "M{start} {hardest - strength}.5h{size}" }

fn cells(survey: Survey, outcome: Outcome) -> Text {
  var path = ""
  for strength, row in survey.rows {
    for run in stretches(row, outcome) { path.add(bar(strength, run.start, run.size)) }
  }

  path
}

// A run that goes past the right edge comes back in at the left.
fn widest_cells(widest: Opening) -> Text {
  Run { start, size } = widest.run
  wrapped = if start + size > aim_count {
    bar(widest.strength, start - aim_count, size)
  } else {
    ""
  }

  bar(widest.strength, start, size) + wrapped
}
