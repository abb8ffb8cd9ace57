// The debrief's sentences.
import ../rules/angle { shortest_turn }
import ../rules/bench { Bench }
import ../rules/debrief { AtBest, Cause, Debrief, Parts }
import ../rules/dimensions { Dimensions }
import ../rules/linkage { End, Setting }
import ../rules/ports { Cycle, cycle }
import ../rules/verdict { gauge, leads }
import ./figures { hundredths }

const stalls =
  "It won't keep going. The air doesn't carry the piston through both ends of its stroke."

const stock_parts =
  "The pretend run uses a stock bore and flywheel, which may not suit this engine, "
    + "so the real one may run differently."

pub fn beat_story(debrief: Debrief) -> Text {
  at_best = debrief.at_best else return how_it_ran(debrief)
  "{how_it_ran(debrief)} {best_story(debrief, at_best)}"
}

fn best_story(debrief: Debrief, at_best: AtBest) -> Text {
  if at_best == :uneven { return stock_parts }
  turn = turn_to_best(debrief)
  rod = if debrief.setting.rod == 0 { "" } else { "put the rod right and " }
  cure = if turn < 0 { "retard" } else { "advance" }
  "It runs evenly at the card's best setting. To get there, {rod}{cure} the eccentric by {turn.abs()}°."
}

fn turn_to_best(debrief: Debrief) -> Int {
  shortest_turn(debrief.setting.eccentric, debrief.job.well_set().eccentric)
}

fn how_it_ran(debrief: Debrief) -> Text {
  rpm = debrief.run.rpm()
  is_backward = debrief.run.gait == :backward
  match debrief.beat {
    :stalled => stalls
    :even if is_backward => "It runs backward, at {rpm} rpm.{even_but(debrief)}"
    :even => "It runs at {rpm} rpm with an even beat.{even_but(debrief)}"
    :limp(strong, cause) if is_backward =>
      "It limps backward at {rpm} rpm. {limp_story(debrief, strong, cause)}"
    :limp(strong, cause) => "It limps at {rpm} rpm. {limp_story(debrief, strong, cause)}"
  }
}

fn even_but(debrief: Debrief) -> Str {
  if debrief.verdict.balance != :equal {
    return " The openings differ, so one puff may be louder, but both ends do nearly the same work."
  }

  if debrief.verdict.timing is :late | :early { return " Wrong timing hurts both strokes alike." }
  ""
}

fn limp_story(debrief: Debrief, strong: End, cause: Cause) -> Text {
  work = "{strong.label} does {debrief.run.share(strong)}% of the work"
  match cause {
    :wholly(:rod) => match more_air(debrief, strong) {
      some(air) => "{air}, so the {work}. That's because the valve rod is out. {surges}"
      none => "The {work}, {unequal_exhaust}"
    }
    :wholly(:both) => match more_air(debrief, strong) {
      some(air) => "{air}, so the {work}. {has_a_part(:rod)} {surges} {timing_too}"
      none => "The {work}, {unequal_exhaust} {timing_too}"
    }
    :wholly(:timing) => {
      why = if is_from_late_air(debrief, strong) { late_air } else { wrong_timing }
      "The {work}, and the valve rod isn't why. {why}"
    }
    :partly(parts) if parts != :rod and is_from_late_air(debrief, strong) =>
      "The {work}. {has_a_part(parts)} {late_air}"
    :partly(parts) => "The {work}. {has_a_part(parts)}"
    :unexplained => "The {work}."
  }
}

const surges = "The wheel surges on one stroke and drags on the other."

const unequal_exhaust =
  "because the valve rod is out. That makes the exhaust unequal, as well as the air going in."

const timing_too = "But the timing is so far out that the rod alone won't give it an even beat."

const late_air = "The connecting rod's slant takes the piston away from the head end faster, "
  + "so late air wastes more of that stroke."

const wrong_timing =
  "The connecting rod's slant makes the two strokes differ, so wrong timing costs one more."

table has_a_part(parts: Parts) -> Str {
  :rod    => "The valve rod has a part in that."
  :timing => "The timing has a part in that."
  :both   => "The valve rod has a part in that, and so has the timing."
}

// Says that the strong end takes air for longer, if it does. A wrong rod can choke the other end's
// exhaust instead.
fn more_air(debrief: Debrief, strong: End) -> Text? {
  weak = strong.other()
  (long, short) = (degrees_of_air(debrief, strong), degrees_of_air(debrief, weak))
  if long <= short { return none }
  little = if short == 0 { "takes none" } else { "for only {short}°" }
  "The {strong.label} takes air for {long}° of each turn and the {weak.label} {little}"
}

fn degrees_of_air(debrief: Debrief, end: End) -> Int {
  cycle(debrief.job.dimensions(), debrief.setting, end).admission?.degrees() else 0
}

// Too little lead favors the crank end, whichever way the engine runs. The verdict can't say that
// of one that runs backward, since it calls that timing reversed, and never late.
fn is_from_late_air(debrief: Debrief, strong: End) -> Bool {
  strong == :crank and debrief.leads.are_too_small(debrief.job.limits())
}

// Says which of a port's events never come.
pub fn dead_ports(dimensions: Dimensions, setting: Setting) -> List<Text> {
  var found = List<Text>()
  for end in End.all {
    Cycle { admission, exhaust } = cycle(dimensions, setting, end)
    if admission is none {
      found.push("The {end.label}'s port never admits air, so it has no admission or cut-off.")
    }

    if exhaust is none {
      found.push("The {end.label}'s port never exhausts, so it has no release or compression.")
    }
  }

  found
}

// A finding is a headline and its explanation.
pub fn balance_finding(debrief: Debrief) -> (Text, Text) {
  apart = hundredths(debrief.leads.difference().abs())
  allowed = hundredths(debrief.job.limits().apart)
  :wider_at(end) = debrief.verdict.balance else {
    is_blamed = debrief.beat is :limp(_, cause) and cause.has_rod()
    rod = if is_blamed { "near enough to pass, though it adds to the limp" } else { "right" }
    return (
      "Openings: equal",
      "They differ by {apart}, where {allowed} is allowed. The rod is {rod}.",
    )
  }

  cure = if end == :head { "Lengthen" } else { "Shorten" }
  (
    "Openings: unequal",
    "The {end.label} has {apart} more, where {allowed} is allowed. {cure} the valve rod.",
  )
}

pub fn timing_finding(debrief: Debrief) -> (Text, Text) {
  average = "The leads average {hundredths(debrief.leads.average())}"
  match debrief.verdict.timing {
    :on_time => ("Timing: right", "{average}. The eccentric is right.")
    :late => ("Timing: late", "{average}, so the air comes too late. Advance the eccentric.")
    :early =>
      ("Timing: early", "{average}, so the air meets the piston too soon. Retard the eccentric.")
    :reversed => {
      turn = turn_to_best(debrief)
      cure = if turn < 0 { "Retard" } else { "Advance" }
      (
        "Timing: reversed",
        "As each stroke starts, the valve is moving to close its port. "
          + "{cure} the eccentric by {turn.abs()}°, so that it leads the crank.",
      )
    }
  }
}

// Says why a person's own readings disagree with the true leads.
pub fn mark_warning(bench: Bench, end: End) -> Text? {
  mark = try bench.mark(end)
  if mark.error() == 0 { return none }
  side = if mark.error() > 0 { "past" } else { "short of" }
  at_mark = hundredths(gauge(bench.dimensions(), bench.setting, mark.crank, end).gap)
  truly = hundredths(leads(bench.dimensions(), bench.setting).at(end).gap)
  "Your {end.label} mark is {mark.error().abs()}° {side} dead center, "
    + "so the gauge reads {at_mark} there instead of {truly}. Scribe that end from both sides."
}
