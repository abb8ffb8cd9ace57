// The debrief's story of how the engine ran, and of why it limped.
import ../rules/debrief { AtBest, Cause, Debrief, Parts }
import ../rules/linkage { End }
import ../rules/ports { cycle }

const stalls =
  "It won't keep going. The air doesn't carry the piston through both ends of its stroke."

const stock_parts =
  "The pretend run uses a stock bore and flywheel, which may not suit this engine, "
    + "so the real one may run differently."

pub fn beat_story(debrief: Debrief) -> Text {
  at_best = debrief.at_best else return how_it_ran(debrief)
  "{how_it_ran(debrief)} {best_story(debrief, at_best)}"
}

fn best_story(debrief: Debrief, at_best: AtBest) -> Text {
  if at_best == :uneven { return stock_parts }
  turn = debrief.turn_to_best()
  rod = if debrief.setting.rod == 0 { "" } else { "put the rod right and " }
  cure = if turn < 0 { "retard" } else { "advance" }
  "It runs evenly at the card's best setting. To get there, {rod}{cure} the eccentric by {turn.abs()}°."
}

fn how_it_ran(debrief: Debrief) -> Text {
  rpm = debrief.run.rpm()
  is_backward = debrief.run.gait == :backward
  match debrief.beat {
    :stalled => stalls
    :even if is_backward => "It runs backward, at {rpm} rpm.{even_but(debrief)}"
    :even => "It runs at {rpm} rpm with an even beat.{even_but(debrief)}"
    :limp(strong, cause) if is_backward =>
      "It limps backward at {rpm} rpm. {limp_story(debrief, strong, cause)}"
    :limp(strong, cause) => "It limps at {rpm} rpm. {limp_story(debrief, strong, cause)}"
  }
}

fn even_but(debrief: Debrief) -> Str {
  if debrief.verdict.balance != :equal {
    return " The openings differ, so one puff may be louder, but both ends do nearly the same work."
  }

  if debrief.verdict.timing is :late | :early { return " Wrong timing hurts both strokes alike." }
  ""
}

fn limp_story(debrief: Debrief, strong: End, cause: Cause) -> Text {
  work = "{strong.label} does {debrief.run.share(strong)}% of the work"
  match cause {
    :wholly(:rod) => match more_air(debrief, strong) {
      some(air) => "{air}, so the {work}. That's because the valve rod is out. {surges}"
      none => "The {work}, {unequal_exhaust}"
    }
    :wholly(:both) => match more_air(debrief, strong) {
      some(air) => "{air}, so the {work}. {has_a_part(:rod)} {surges} {timing_too}"
      none => "The {work}, {unequal_exhaust} {timing_too}"
    }
    :wholly(:timing) => {
      why = if is_from_late_air(debrief, strong) { late_air } else { wrong_timing }
      "The {work}, and the valve rod isn't why. {why}"
    }
    :partly(parts) if parts != :rod and is_from_late_air(debrief, strong) =>
      "The {work}. {has_a_part(parts)} {late_air}"
    :partly(parts) => "The {work}. {has_a_part(parts)}"
    :unexplained => "The {work}."
  }
}

const surges = "The wheel surges on one stroke and drags on the other."

const unequal_exhaust =
  "because the valve rod is out. That makes the exhaust unequal, as well as the air going in."

const timing_too = "But the timing is so far out that the rod alone won't give it an even beat."

const late_air = "The connecting rod's slant takes the piston away from the head end faster, "
  + "so late air wastes more of that stroke."

const wrong_timing =
  "The connecting rod's slant makes the two strokes differ, so wrong timing costs one more."

table has_a_part(parts: Parts) -> Str {
  :rod    => "The valve rod has a part in that."
  :timing => "The timing has a part in that."
  :both   => "The valve rod has a part in that, and so has the timing."
}

// Says that the strong end takes air for longer, if it does. A wrong rod can choke the other end's
// exhaust instead.
fn more_air(debrief: Debrief, strong: End) -> Text? {
  weak = strong.other()
  (long, short) = (degrees_of_air(debrief, strong), degrees_of_air(debrief, weak))
  if long <= short { return none }
  little = if short == 0 { "takes none" } else { "for only {short}°" }
  "The {strong.label} takes air for {long}° of each turn and the {weak.label} {little}"
}

fn degrees_of_air(debrief: Debrief, end: End) -> Int {
  cycle(debrief.job.dimensions(), debrief.setting, end).admission?.degrees() else 0
}

// Too little lead favors the crank end, whichever way the engine runs. The verdict can't say that
// of one that runs backward, since it calls that timing reversed, and never late.
fn is_from_late_air(debrief: Debrief, strong: End) -> Bool {
  strong == :crank and debrief.leads.are_too_small(debrief.job.limits())
}
