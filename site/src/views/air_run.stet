// The third step, which is to run the engine on air and hear the verdict.
import icons { Icon }
import ../rules/bench { Bench }
import ../rules/debrief { Debrief }
import ../rules/jobs { Job }
import ../rules/linkage { End }
import ../workshop
import ./beat { beat_story }
import ./findings { balance_finding, dead_ports, mark_warning, timing_finding }
import ./units { hundredths, limits_text, reading_text }

pub view AirRun(bench: Bench) {
  <div class="step" aria-live="polite">
    if workshop.is_on_air {
      <p class="prompt">
        "Watch the flywheel, and listen to the exhaust. A well-set engine takes both strokes alike."
      </p>
    } else if workshop.debrief is some(debrief) {
      <Verdict debrief={debrief} bench={bench}/>
    } else {
      <p>"Connect the compressor, give the flywheel a flick, and see how the engine goes."</p>
      <p>
        "To pass, both leads have to be {limits_text(bench.engine.job.limits())}, "
        "within {hundredths(bench.engine.job.limits().apart)} of each other, and opening."
      </p>
    }
  </div>
  <div class="row">
    // One button does both jobs, so that it keeps the focus.
    <button
      class.primary={workshop.debrief is none}
      on.click={if workshop.is_on_air { workshop.shut_off_air() } else { workshop.turn_on_air() }}
    >
      <Icon name={if workshop.is_on_air { icons.square } else { icons.wind }}/>
      if workshop.is_on_air { "Shut off the air" } else { "Turn on the air" }
    </button>
    if workshop.debrief is some(debrief) {
      <WhatNext job={bench.engine.job} has_passed={debrief.verdict.passes}/>
    }
  </div>
}

view WhatNext(job: Job, has_passed: Bool) {
  if not has_passed {
    <button class="primary" on.click={workshop.go_to(:set)}>"Back to the valve"</button>
  } else if job.next() is some(next) {
    <button class="primary" on.click={workshop.choose(next)}>"Next engine"</button>
  } else {
    <button class="primary" on.click={workshop.start_over()}>
      if job is :mine(_) { "Set it again" } else { "Another engine" }
    </button>
  }
}

view Verdict(debrief: Debrief, bench: Bench) {
  live verdict = debrief.verdict

  <h2 id="verdict" class={if @verdict.passes { "success" } else { "danger" }}>
    <Icon name={if @verdict.passes { icons.award } else { icons.wrench }}/>
    if @verdict.passes { "Passed at both ends" } else { "Not set yet" }
  </h2>
  <p id="beat">{beat_story(debrief)}</p>
  for words in dead_ports(debrief.job.dimensions(), debrief.setting) {
    <p class="dead-port">{words}</p>
  }
  <p id="true-leads">
    for end in End.all {
      lead = debrief.leads.at(end)
      <span class={if debrief.job.limits().allow(lead) { "badge success" } else { "badge danger" }}>
        "{end.title} {reading_text(lead)}"
      </span>
    }
    <small>"Each lead has to be {limits_text(debrief.job.limits())}, and opening."</small>
  </p>
  <Finding name="balance" is_good={@verdict.balance == :equal} words={balance_finding(debrief)}/>
  <Finding name="timing" is_good={@verdict.timing == :on_time} words={timing_finding(debrief)}/>
  for end in End.all {
    warning = mark_warning(bench, end) else continue
    <p class="alert warning">{warning}</p>
  }
}

view Finding(name: Literal, is_good: Bool, words: (Text, Text)) {
  <div class="finding" class.good={is_good} id="finding-{name}">
    <b>{words.0}</b>
    <p>{words.1}</p>
  </div>
}
