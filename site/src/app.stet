// A page for practicing the last adjustment of a model steam engine.
import icons { Icon }
import widgets/dialog
import widgets/shortcuts
import widgets/tabs
import ./sound
import ./views/air_run { AirRun }
import ./views/board { Board }
import ./views/close_up { CloseUp }
import ./views/engine { EnginePicture }
import ./views/events { Events }
import ./views/find_ends { FindEnds }
import ./views/help { Help }
import ./views/job_list { JobCard, JobList }
import ./views/notebook { Notebook }
import ./views/piston_rule { PistonRule }
import ./views/set_valve { SetValve }
import ./views/turn_chart { TurnChart }
import ./views/turning { Turning }
import ./workshop { Step }

// Nothing is saved but the result of a run, the work on the bench, and the figures for an engine.
claim never uses Storage.set except [
  workshop.log_result,
  workshop.save_bench,
  workshop.save_drawing,
]

view Page() {
  var listener = shortcuts.Listener()
  var shows_help = false

  fn hear(event: KeyEvent) {
    if workshop.is_at_board { return }
    if @listener.press(event, help.commands(workshop.step)) is some(shortcut) {
      help.obey(shortcut)
    }
  }

  <div class="page" on.keydown={hear(event)}>
    <header class="masthead">
      <h1>"Setting a Slide Valve"</h1>
      <JobList chosen={if workshop.is_at_board { none } else { workshop.bench.engine.job }}/>
      <button
        class="ghost icon"
        aria-label={if sound.is_on { "Mute the exhaust" } else { "Hear the exhaust" }}
        on.click={sound.toggle()}
      >
        <Icon name={if sound.is_on { icons.volume_2 } else { icons.volume_x }}/>
      </button>
      <button class="ghost icon" aria-label="How it works" on.click={@shows_help = true}>
        <Icon name={icons.circle_question_mark}/>
      </button>
    </header>
    if workshop.is_at_board { <Board/> } else { <Workbench/> }
    if @shows_help { <Help on.close={@shows_help = false}/> }
    <dialog.ConfirmDialog/>
  </div>
}

view Workbench() {
  <main>
    <section class="stage dark" class.at-work={workshop.debrief is none} aria-label="The engine">
      <EnginePicture bench={workshop.bench}/>
      <div class="stage-bar">
        <ul class="legend">
          <li class="admission">"Air going in"</li>
          <li class="shut">"Shut in"</li>
          <li class="exhaust">"Exhaust"</li>
        </ul>
        <Turning bench={workshop.bench}/>
      </div>
      <Instrument/>
    </section>
    <div class="desk">
      <Steps/>
      if workshop.step == :set { <Notebook bench={workshop.bench}/> }
    </div>
    if workshop.debrief is some(debrief) {
      <Events debrief={debrief} crank={workshop.bench.crank}/>
    }
  </main>
}

// Under the engine is whatever the present step is read from.
view Instrument() {
  if workshop.step == :find {
    <PistonRule bench={workshop.bench}/>
  } else if workshop.debrief is some(debrief) {
    <TurnChart debrief={debrief} crank={workshop.bench.crank}/>
  } else {
    <CloseUp bench={workshop.bench}/>
  }
}

view Steps() {
  <section class="panel" aria-label="The job">
    <JobCard job={workshop.bench.engine.job}/>
    <tabs.Tabs
      id="steps"
      aria-label="Steps"
      items={Step.all}
      selected={workshop.step}
      on.select={workshop.go_to(value)}
      on.keydown.left={event.stop_propagation()}
      on.keydown.right={event.stop_propagation()}
    >
      view label(step) { "{Int(step) + 1}. {step.title}" }
    </tabs.Tabs>
    <tabs.Panel id="steps" class="step">
      match workshop.step {
        :find => <FindEnds bench={workshop.bench}/>
        :set => <SetValve bench={workshop.bench}/>
        :run => <AirRun bench={workshop.bench}/>
      }
    </tabs.Panel>
  </section>
}
