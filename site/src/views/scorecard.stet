// The hole's rating, and anything that's wrong with it.
import ../rules/layout { Obstruction }
import ../rules/survey { Rating, Survey, putt_count }
import ../rules/tape
import ../state/fan
import ../state/workshop

pub table remedy(obstruction: Obstruction) -> Str {
  :tee_on_rail => "The ball doesn't fit on the tee. Move the tee away from the rail."
  :cup_by_rail => "The cup is too close to a rail. Leave room for a ball between them."
  :tee_in_cup  => "The tee is in the cup. Move them apart."
}

pub view Scorecard() {
  <section id="scorecard" aria-label="Rating" class.stale={fan.is_awaited}>
    if workshop.layout.obstruction() is some(obstruction) {
      <h2>"Not playable"</h2>
      <p role="alert">{remedy(obstruction)}</p>
    } else if fan.report is some(report) {
      <Score found={report.survey}/>
    }
  </section>
}

view Score(found: Survey) {
  live rating = survey.rating(found.widest.run.size)
  live best = found.widest.middle()

  <div class="headline">
    <h2>{@rating.title}</h2>
    <p><strong>{tape.degrees(found.widest.run.size)}</strong> <small>"widest run"</small></p>
  </div>
  <div class="scale" aria-hidden="true">
    for step in Rating.all if step != :no_ace {
      <span class.reached={Int(step) <= Int(@rating)} class.current={step == @rating}>
        {step.title}
      </span>
    }
  </div>
  <p>
    if @rating is :no_ace and workshop.is_shut_off {
      "Move the cup or the tee, or open a way between them."
    } else {
      {@rating.advice}
    }
  </p>
  <dl>
    <dt>"Putts that drop"</dt>
    <dd>"{found.drop_count.with_commas()} of {putt_count.with_commas()}"</dd>
    if found.drop_count > 0 {
      <dt>"Best aim"</dt>
      <dd>{tape.aim(@best.aim)}</dd>
      <dt>"Best strength"</dt>
      <dd>{tape.strength(@best.strength)}</dd>
    }
  </dl>
}
