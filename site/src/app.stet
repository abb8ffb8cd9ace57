// A page for practicing the last adjustment of a model steam engine.
import ./views/engine { EnginePicture }
import ./views/find_ends { FindEnds }
import ./views/piston_rule { PistonRule }
import ./views/turning { Turning }
import ./workshop

view Page() {
  <div class="page">
    <header class="masthead"><h1>"Setting a Slide Valve"</h1></header>
    <main>
      <section class="stage dark" aria-label="The engine">
        <EnginePicture bench={workshop.bench}/>
        <div class="stage-bar">
          <ul class="legend">
            <li class="admission">"Air going in"</li>
            <li class="shut">"Shut in"</li>
            <li class="exhaust">"Exhaust"</li>
          </ul>
          <Turning bench={workshop.bench}/>
        </div>
        <PistonRule bench={workshop.bench}/>
      </section>
      <section class="panel" aria-label="The job">
        <div class="step"><FindEnds bench={workshop.bench}/></div>
      </section>
    </main>
  </div>
}
