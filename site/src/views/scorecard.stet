// The open hole's rating, or the reason that it has none.
import ../rules/faults
import ../rules/survey { Rating, Survey, putt_count }
import ../rules/tape
import ../state/fan
import ../state/workshop

pub view Scorecard() {
  <section id="scorecard" aria-label="Rating" class.stale={fan.is_awaited}>
    if workshop.not_playable is some(fault) {
      <h2>{fault.title()}</h2>
      <p role="alert">{fault.detail()}</p>
    } else if fan.report is some(report) {
      <Score found={report.survey}/>
    }
  </section>
}

view Score(found: Survey) {
  live rating = survey.rating(found.widest.run.size)
  live best = found.widest.middle()

  <div class="headline">
    <h2>{@rating.title}</h2>
    <p><strong>{tape.degrees(found.widest.run.size)}</strong> <small>"widest run"</small></p>
  </div>
  <div class="scale" aria-hidden="true">
    for step in Rating.all if step != :no_ace {
      <span class.reached={Int(step) <= Int(@rating)} class.current={step == @rating}>
        {step.title}
      </span>
    }
  </div>
  <p>
    if @rating is :no_ace and workshop.open_faults.has(:shut_off) {
      {faults.shut_off_advice}
    } else {
      {@rating.advice}
    }
  </p>
  <dl>
    <dt>"Putts that drop"</dt>
    <dd>"{found.drop_count.with_commas()} of {putt_count.with_commas()}"</dd>
    if found.drop_count > 0 {
      <dt>"Best aim"</dt>
      <dd>{tape.aim(@best.aim)}</dd>
      <dt>"Best strength"</dt>
      <dd>{tape.strength(@best.strength)}</dd>
    }
  </dl>
}
