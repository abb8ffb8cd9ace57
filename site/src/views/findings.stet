// What the debrief finds about the ports, the rod, the eccentric and the marks.
import ../rules/bench { Bench }
import ../rules/debrief { Debrief }
import ../rules/dimensions { Dimensions }
import ../rules/linkage { End, Setting }
import ../rules/ports { Cycle, cycle }
import ../rules/verdict { gauge, leads }
import ./units { hundredths }

// Says which of a port's events never come.
pub fn dead_ports(dimensions: Dimensions, setting: Setting) -> List<Text> {
  var found = List<Text>()
  for end in End.all {
    Cycle { admission, exhaust } = cycle(dimensions, setting, end)
    if admission is none {
      found.push("The {end.label}'s port never admits air, so it has no admission or cut-off.")
    }

    if exhaust is none {
      found.push("The {end.label}'s port never exhausts, so it has no release or compression.")
    }
  }

  found
}

// A finding is a headline and its explanation.
pub fn balance_finding(debrief: Debrief) -> (Text, Text) {
  apart = hundredths(debrief.leads.difference().abs())
  allowed = hundredths(debrief.job.limits().apart)
  :wider_at(end) = debrief.verdict.balance else {
    is_blamed = debrief.beat is :limp(_, cause) and cause.has_rod()
    rod = if is_blamed { "near enough to pass, though it adds to the limp" } else { "right" }
    return (
      "Openings: equal",
      "They differ by {apart}, where {allowed} is allowed. The rod is {rod}.",
    )
  }

  cure = if end == :head { "Lengthen" } else { "Shorten" }
  (
    "Openings: unequal",
    "The {end.label} has {apart} more, where {allowed} is allowed. {cure} the valve rod.",
  )
}

pub fn timing_finding(debrief: Debrief) -> (Text, Text) {
  average = "The leads average {hundredths(debrief.leads.average())}"
  match debrief.verdict.timing {
    :on_time => ("Timing: right", "{average}. The eccentric is right.")
    :late => ("Timing: late", "{average}, so the air comes too late. Advance the eccentric.")
    :early =>
      ("Timing: early", "{average}, so the air meets the piston too soon. Retard the eccentric.")
    :reversed => {
      turn = debrief.turn_to_best()
      cure = if turn < 0 { "Retard" } else { "Advance" }
      (
        "Timing: reversed",
        "As each stroke starts, the valve is moving to close its port. "
          + "{cure} the eccentric by {turn.abs()}°, so that it leads the crank.",
      )
    }
  }
}

// Says why a person's own readings disagree with the true leads.
pub fn mark_warning(bench: Bench, end: End) -> Text? {
  mark = try bench.mark(end)
  if mark.error() == 0 { return none }
  side = if mark.error() > 0 { "past" } else { "short of" }
  at_mark = hundredths(gauge(bench.dimensions(), bench.setting, mark.crank, end).gap)
  truly = hundredths(leads(bench.dimensions(), bench.setting).at(end).gap)
  "Your {end.label} mark is {mark.error().abs()}° {side} dead center, "
    + "so the gauge reads {at_mark} there instead of {truly}. Scribe that end from both sides."
}
