// The putt that's being tried, and the balls that are rolling.
import ../rules/green { aim_count, aims_per_degree }
import ../rules/roll { Roll }
import ../rules/survey { Putt }
import ../rules/vector { Vector }
import ./clubhouse
import ./fan
import ./workshop

var picked: Putt? = none
var hovered: Putt? = none
var rolls: List<Roll> = []
var seconds = 0.0

// Until a putt is picked, this follows the best one.
pub live putt: Putt? = match (@hovered, @picked) {
  (some(putt), _) | (none, some(putt)) => putt
  (none, none) => fan.report.map(report => report.survey.widest.middle())
}

pub live roll: Roll? = if fan.report is some(report) and @putt is some(putt) {
  Roll(report.green, putt)
} else {
  none
}

pub live is_picked = @picked is not none
pub live balls = @rolls.filter_map(roll => ball_at(roll, @seconds))
pub live balls_in_cup = @rolls.size - @balls.size

// Returns none once the ball is in the cup.
fn ball_at(roll: Roll, time: F64) -> Vector? {
  if roll.finish is :drops(_) and time >= roll.seconds() { none } else { roll.position_at(time) }
}

pub fn pick(putt: Putt?) { (@picked, @hovered) = (putt, none) }

pub fn hover(putt: Putt?) { @hovered = putt }

pub fn play_one() { play(1) }

pub fn play_fan() { play(360) }

// Hits balls a degree apart, beginning with the chosen putt. They lie for a second once they stop.
action play(count: Size) {
  restart if running

  await until not fan.is_stale
  (some(report), some(Putt { aim, strength })) = (fan.report, @putt) else return
  @rolls = List.filled_by(count, i => {
    Roll(report.green, Putt { aim: (aim + i * aims_per_degree) % aim_count, strength })
  })

  @seconds = 0.0
  longest = @rolls.map(roll => roll.seconds()).max() else 0.0
  start = await Window.next_frame()
  while @seconds < longest + 1.0 { @seconds = (await Window.next_frame() - start) / 1000.0 }
  @rolls = []
}

task forget_putt {
  restart on clubhouse.hole_place

  pick(none)
}

// Balls that were hit before a change would roll through a rail that had moved.
task pick_up_balls {
  restart on workshop.layout

  play.stop()
  @rolls = []
}
