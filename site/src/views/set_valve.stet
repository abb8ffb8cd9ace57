// The second step, which is to measure both leads and adjust the rod and the eccentric.
import icons { Icon }
import ../rules/bench { Bench }
import ../rules/linkage { End }
import ../rules/verdict { Limits, Reading, judge }
import ../workshop
import ./units { changes, degrees, hundredths, limits_text, rod_length }

pub view SetValve(bench: Bench) {
  live limits = bench.engine.job.limits()
  live looks_right = bench.measured_leads() is some(leads) and judge(leads, @limits).passes

  <p id="limits">
    "The " <dfn>"lead"</dfn> " is how far a port is open at dead center. Make both "
    <b>{limits_text(@limits)}</b>
    ", and within "
    <b>{hundredths(@limits.apart)}</b>
    " of each other."
  </p>
  <div class="leads">
    for end in End.all { <Lead bench={bench} end={end}/> }
  </div>
  <Adjustments bench={bench}/>
  <button class.primary={@looks_right} on.click={workshop.go_to(:run)}>
    "Next: run it on air"
  </button>
}

view Lead(bench: Bench, end: End) {
  <section class="lead" id="lead-{end.name}" aria-label={end.title}>
    <h3>{end.title}</h3>
    <div class="result" role="status">
      if bench.lead(end) is some(lead) {
        is_allowed = bench.engine.job.limits().allow(lead)
        <b>{hundredths(lead.gap)}</b>
        <small class={if is_allowed { "success" } else { "danger" }}>
          <Icon name={if is_allowed { icons.check } else { icons.x }}/>
          {remark(lead, bench.engine.job.limits())}
        </small>
      } else {
        <b class="muted">"?"</b>
        <small>
          if bench.mark(end) is none {
            "No mark to measure at"
          } else {
            "Not measured as it is now"
          }
        </small>
      }
    </div>
    if bench.mark(end) is none {
      <button class="small" on.click={workshop.go_to(:find)}>"Find the {end.label}"</button>
    } else {
      <div class="buttons">
        <button
          class="small"
          aria-label="Turn to the {end.label} mark"
          on.click={workshop.turn_to_mark(end)}
        >
          "To mark"
        </button>
        <button
          class="small"
          class.primary={bench.is_at_mark(end) and bench.lead(end) is none}
          aria-label="Measure the {end.label} port"
          disabled={not bench.is_at_mark(end)}
          on.click={workshop.measure(end)}
        >
          "Measure"
        </button>
      </div>
    }
  </section>
}

fn remark(lead: Reading, limits: Limits) -> Str {
  if limits.allow(lead) { return "In range, and opening" }
  if not lead.is_opening { return "Moving to close" }
  if lead.gap <= 0 { return "Still covered" }
  if lead.gap < limits.least { "Too little" } else { "Too much" }
}

view Adjustments(bench: Bench) {
  live changed = changes(bench.engine.setting, bench.setting)

  <div class="adjust" role="group" aria-label="Valve rod">
    <p><b>"Valve rod"</b><small>"Longer gives the crank end more."</small></p>
    for notches in [i8(-5), -1, 1, 5] {
      if notches == 1 { <output id="rod-change">{@changed.0}</output> }
      <button
        aria-label="{if notches < 0 { "Shorten" } else { "Lengthen" }} the rod {rod_length(notches.abs())}"
        disabled={not bench.has_thread_for(notches)}
        on.click={workshop.lengthen_rod(notches)}
      >
        {rod_length(notches, plus: "+").replace(" mm", "")}
      </button>
    }
  </div>
  <div class="adjust" role="group" aria-label="Eccentric">
    <p><b>"Eccentric"</b><small>"Advancing opens both ends sooner."</small></p>
    for turn in [-10, -1, 1, 10] {
      if turn == 1 { <output id="eccentric-change">{@changed.1}</output> }
      <button
        aria-label="{if turn < 0 { "Retard" } else { "Advance" }} the eccentric {turn.abs()}°"
        on.click={workshop.advance_eccentric(turn)}
      >
        {degrees(turn, plus: "+")}
      </button>
    }
  </div>
}
