// The first step, which is to mark the two dead centers on the flywheel.
import icons { Icon }
import ../rules/bench { Bench }
import ../rules/dead_centers {
  Refusal, furthest_scribe, is_in_scribing_band, nearer_end, nearest_scribe, rule,
}
import ../rules/dimensions { Dimensions }
import ../rules/linkage { End }
import ../workshop
import ./units { on_rule }

pub view FindEnds(bench: Bench) {
  <p>
    "Near each end of its stroke the piston seems to stand still. To find the exact "
    <dfn>"dead center"</dfn>
    ", scribe the flywheel at the same rule reading on both sides of it, and take the middle."
  </p>
  <p class="prompt" role="status">{prompt(bench)}</p>
  <div class="row">
    <button class.primary={not bench.has_both_marks()} on.click={workshop.scribe()}>
      "Scribe the flywheel"
    </button>
    if bench.scribe is none {
      <button on.click={workshop.mark_by_eye()}>"Mark by eye"</button>
    } else {
      <button on.click={workshop.rub_out()}>"Rub it out"</button>
    }
  </div>
  if workshop.refusal is some(why) {
    <p class="alert warning" role="alert">{explain(bench.dimensions(), why)}</p>
  }
  <ul class="marks">
    for end in End.all {
      <li class.found={bench.mark(end) is not none}>
        <Icon
          name={if bench.mark(end) is none { icons.circle_dashed } else { icons.circle_check }}
        />
        <b>"{end.title}: "</b>
        if bench.mark(end) is some(mark) {
          "{bench.on_scale(mark.crank)}°, {if mark.method == :scribed { "scribed" } else { "by eye" }}"
        } else {
          "not found yet"
        }
      </li>
    }
  </ul>
  if bench.has_both_marks() {
    <button class="primary" on.click={workshop.go_to(:set)}>"Next: set the valve"</button>
  }
}

fn prompt(bench: Bench) -> Text {
  dimensions = bench.dimensions()
  if bench.scribe is some(first) {
    if bench.crank != first and rule(dimensions, bench.crank) == rule(dimensions, first) {
      return "That's the same reading. Scribe again."
    }

    reading = on_rule(dimensions, rule(dimensions, first))
    return "Turn past the {nearer_end(dimensions, first).label} until the rule reads {reading} again."
  }

  missing = End.all.filter(end => bench.mark(end) is none)
  near = nearer_end(dimensions, bench.crank)
  if is_in_scribing_band(dimensions, bench.crank) and missing.has(near) {
    return "This is a good place for the first scribe at the {near.label}."
  }

  match missing {
    [] => "Both ends are marked."
    [end] => "Now turn until the needle is in the blue band at the {end.label}, and scribe."
    else => "Drag the flywheel round until the rule's needle is in a blue band, and scribe."
  }
}

fn explain(dimensions: Dimensions, why: Refusal) -> Text {
  match why {
    :too_near => "The piston moves too slowly here. Stop {on_rule(dimensions, nearest_scribe(dimensions))} or more short of the end."
    :too_far => "That's too far from either end. Come within {on_rule(dimensions, furthest_scribe(dimensions))} of one."
    :not_turned =>
      "You've scribed here already. The second scribe goes on the other side of the end."
    :readings_differ => "The rule has to read the same as it did at the first scribe."
    :not_at_an_end => "The piston isn't at an end yet. Turn until the needle stops moving."
  }
}
