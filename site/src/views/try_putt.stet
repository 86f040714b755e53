// Picks one putt from the fan, says what becomes of it, and plays it.
import icons { Icon }
import ../rules/green { aim_count }
import ../rules/roll { Roll }
import ../rules/speed { hardest }
import ../rules/survey { Putt }
import ../rules/tape
import ../rules/vector { Vector }
import ../state/fan
import ../state/putting

pub view TryPutt() {
  (some(putt), some(roll), some(report)) = (putting.putt, putting.roll, fan.report) else return

  <section id="try-putt" class="panel fields" aria-label="Try a putt">
    <header>
      <h2>"Try a putt"</h2>
      if putting.is_picked {
        <button class="link" on.click={putting.pick(none)}>"Back to the best"</button>
      }
    </header>
    <label>
      "Aim"
      <input
        type="range"
        aria-label="Aim"
        aria-valuetext={tape.aim(putt.aim)}
        min="0"
        max={aim_count - 1}
        value={putt.aim}
        on.input={putting.pick(Putt { ..putt, aim: value })}
      />
      <span>{tape.turn(putt.aim)}</span>
    </label>
    <label>
      "Strength"
      <input
        type="range"
        aria-label="Strength"
        aria-valuetext={tape.strength(putt.strength)}
        min="0"
        max={hardest}
        value={putt.strength}
        on.input={putting.pick(Putt { ..putt, strength: value })}
      />
      <span>{tape.strength(putt.strength)}</span>
    </label>
    <p class.success={roll.finish is :drops(_)}>{story(roll, report.green.cup)}</p>
    <div class="buttons">
      <button class="primary" on.click={putting.play_one()}><Icon name={icons.play}/>"Putt"</button>
      <button data-tip="Hit a ball at every degree, at this strength" on.click={putting.play_fan()}>
        <Icon name={icons.sun}/>"Fire the fan"
      </button>
    </div>
  </section>
}

fn story(roll: Roll, cup: Vector) -> Text {
  ending = match roll.finish {
    :drops(speed) if roll.banks == 0 => "It goes straight in at {tape.speed(speed)}."
    :drops(speed) => "It drops at {tape.speed(speed)} after {roll.banks.with_noun("bank")}."
    :stops => "It stops {tape.long((roll.end() - cup).length().round())} from the cup."
    :leaves_plot => "It leaves the plot."
    :jams => "It gets caught up in the rails, which counts as a miss."
  }

  speed = roll.speed_over_cup else return ending
  "Too fast: it rolls over the cup at {tape.speed(speed)}. {ending}"
}
