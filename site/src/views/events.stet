// The rest of the debrief: each end's cycle as a ring and as a table, and its indicator diagram.
import fields
import extra/data_table
import ../rules/air { Run, supply }
import ../rules/angle { Angle, every_angle, shortest_turn, turned }
import ../rules/debrief { Debrief }
import ../rules/dimensions { Dimensions }
import ../rules/jobs { Job }
import ../rules/linkage { End, Setting, piston }
import ../rules/ports { Cycle, Span, cycle }
import ../rules/verdict { judge, leads }

pub view Events(debrief: Debrief, crank: Angle) {
  <div class="events">
    <section class="panel">
      <h2>"Timing diagram"</h2>
      <Rings dimensions={debrief.job.dimensions()} setting={debrief.setting} crank={crank}/>
      <small>
        "The outer ring is the head end, and the inner is the crank end. The hand is the crank."
      </small>
    </section>
    <section class="panel">
      <h2>"Valve events"</h2>
      <EventTable job={debrief.job} setting={debrief.setting}/>
      <small>
        "Degrees are counted from each end's own dead center, so on a well-set engine the columns match."
      </small>
    </section>
    <section class="panel">
      <h2>"Indicator diagram"</h2>
      if debrief.run.gait == :forward {
        <Indicator run={debrief.run} crank={crank}/>
        <small>
          "Each loop is one end's pressure along the stroke. Its area is that end's work."
        </small>
      } else {
        <p class="muted">"The engine has to run forward before its pressures can be traced."</p>
      }
    </section>
  </div>
}

// An arc that's drawn as the crank pin goes: from the left, and over the top.
fn arc(part: Span, radius: F64) -> Text {
  is_long = if part.degrees() > 180 { 1 } else { 0 }
  "M {on_circle(part.from, radius)} A {radius} {radius} 0 {is_long} 1 {on_circle(part.to, radius)}"
}

fn on_circle(crank: Angle, radius: F64) -> Text {
  radians = F64(crank).to_radians()
  "{(-radius * radians.cos()).to_fixed(1)} {(-radius * radians.sin()).to_fixed(1)}"
}

view Rings(dimensions: Dimensions, setting: Setting, crank: Angle) {
  <svg
    id="rings"
    viewBox="-160 -114 320 228"
    role="img"
    aria-label="Each end's admission and exhaust, as rings"
  >
    for end in End.all {
      radius = if end == :head { 100.0 } else { 72.0 }
      Cycle { admission, exhaust } = cycle(dimensions, setting, end)
      <g class="ring {end.name}">
        <circle r={radius}/>
        if admission is some(part) { <path class="admission" d={arc(part, radius)}/> }
        if exhaust is some(part) { <path class="exhaust" d={arc(part, radius)}/> }
      </g>
    }
    <path class="axis" d="M -118 0 H 118"/>
    <text x="-140" y="-2">"Head"<tspan x="-140" dy="1.1em">"end"</tspan></text>
    <text x="140" y="-2">"Crank"<tspan x="140" dy="1.1em">"end"</tspan></text>
    <path class="hand" transform="rotate({crank})" d="M 0 0 H -111"/>
    <circle class="hub" r="6"/>
  </svg>
}

data Row { event: Text, head: Text, crank: Text, ideal: Text }
Row is fields.Fields

const event_names: List<Text> = ["Admission", "Cut-off", "Release", "Compression"]

// When each event comes, in the order of `event_names`. Cut-off and release follow the dead center
// however late they are, unless the timing is reversed. The others may come either side of it.
fn event_times(job: Job, setting: Setting, end: End) -> List<Text> {
  Cycle { admission, exhaust } = cycle(job.dimensions(), setting, end)
  is_forward = judge(leads(job.dimensions(), setting), job.limits()).timing != :reversed
  [
    time_of(admission?.from, end),
    time_of(admission?.to, end, counts_forward: is_forward),
    time_of(exhaust?.from, end, counts_forward: is_forward),
    time_of(exhaust?.to, end),
  ]
}

fn time_of(event: Angle?, end: End, counts_forward: Bool = false) -> Text {
  crank = event else return "Never opens"
  turn: Int = if counts_forward {
    turned(crank, -end.dead_center)
  } else {
    shortest_turn(end.dead_center, crank)
  }

  if turn == 0 { "0°" } else if turn < 0 { "{-turn}° before" } else { "{turn}° after" }
}

fn event_rows(job: Job, setting: Setting) -> List<Row> {
  (head, crank) = (event_times(job, setting, :head), event_times(job, setting, :crank))
  ideal = event_times(job, job.well_set(), :head)
  List.filled_by(4, i => Row {
    event: event_names[i],
    head: head[i],
    crank: crank[i],
    ideal: ideal[i],
  })
}

view EventTable(job: Job, setting: Setting) {
  live rows = event_rows(job, setting)
  live columns = [
    ("event", "Event"), ("head", "Head end"), ("crank", "Crank end"), ("ideal", "Well set"),
  ].map(
    ((field, label)) => data_table.column(field, label, sortable: false, numeric: field != "event")
  )
  live table = data_table.table(@rows, row => row.event, @columns)

  <data_table.Table table={@table} label="Valve events" cards={false}/>
}

// How many units high an atmosphere is. Compression can go well over the supply's pressure, and an
// early cut-off can leave a vacuum. Both have to fit.
fn scale_for(run: Run) -> F64 {
  peak = run.last_turn.map(sample => max(sample.head, sample.crank)).max()
    else panic("a turn has samples")
  trough = run.last_turn.map(sample => min(sample.head, sample.crank)).min()
    else panic("a turn has samples")
  scale = 175.0 / (max(peak, supply) - 1.0)
  if trough < 1.0 { min(scale, 27.0 / (1.0 - trough)) } else { scale }
}

// Where the indicator's pencil is when the crank is at this angle.
fn pencil(run: Run, end: End, crank: Angle, scale: F64) -> (F64, F64) {
  along = 280.0 * F64(piston(run.dimensions, crank)) / F64(run.dimensions.stroke())
  (along, -scale * (run.last_turn[crank].pressure(end) - 1.0))
}

fn trace_loop(run: Run, end: End, scale: F64) -> Text {
  every_angle
    .map(crank => {
      (x, y) = pencil(run, end, crank, scale)
      "{x.to_fixed(1)},{y.to_fixed(1)}"
    })
    .join(" ")
}

view Indicator(run: Run, crank: Angle) {
  live scale = scale_for(run)
  live supply_y = -@scale * (supply - 1.0)

  <svg
    id="indicator"
    viewBox="-20 -200 320 228"
    role="img"
    aria-label="Pressure along the stroke, for each end"
  >
    <path class="axis" d="M -10 0 H 290 M -10 {@supply_y} H 290"/>
    <text x="140" y={@supply_y - 6.0}>"Supply pressure"</text>
    for end in End.all {
      <g class="loop {end.name}">
        <polygon points={trace_loop(run, end, @scale)}/>
        <Pencil at={pencil(run, end, crank, @scale)}/>
        <text x={if end == :head { 45 } else { 235 }} y="22">
          "{end.title} {run.share(end)}%"
        </text>
      </g>
    }
  </svg>
}

view Pencil(at: (F64, F64)) { <circle cx={at.0} cy={at.1} r="4"/> }
