// Both ports' openings and the flywheel's speed, round a full turn. Dragging across it turns the
// engine.
import ../rules/angle { Angle, shortest_turn, turned }
import ../rules/debrief { Debrief }
import ../rules/dimensions { Dimensions }
import ../rules/linkage { End, Setting, most_notches, notch }
import ../rules/ports { Flow, flow, openings }
import ../workshop
import ./units { mm }

// The chart starts a little before the head end, so that the lead at both ends is in full view.
const first_degree = -45

// A phone gets a narrower chart, since shrinking the wide one would take its height and its words.
table Layout | width: F64 | left: F64 | per_degree: F64 {
  wide       | 800.0      | 70.0      | 2.0
  narrow     | 350.0      | 44.0      | 0.84
}

fn layout_for_window() -> Layout {
  if Window.matches_media("(width < 40rem)") { :narrow } else { :wide }
}

var layout = layout_for_window()

task follow_the_window {
  loop {
    await Window.wait_for(["resize"])
    @layout = layout_for_window()
  }
}

fn x_of(degree: Int) -> F64 {
  @layout.left + @layout.per_degree * F64(degree - first_degree)
}

// The speed's figures are written at the foot of the chart, either side of this degree.
const middle_degree = first_degree + 180

// A line down the chart, which stops short where it would strike through those figures.
fn line_at(degree: Int) -> Text {
  is_over_figures = (x_of(degree) - x_of(middle_degree)).abs() < 60.0
  "M {x_of(degree)} 0 V {if is_over_figures { 186 } else { 208 }}"
}

// The points of a curve over the whole turn, in degrees and the curve's own unit.
fn curve(height: fn(Angle) -> F64) -> Text {
  List
    .filled_by(361, i => "{first_degree + i},{height(turned(i % 360, first_degree)).to_fixed(2)}")
    .join(" ")
}

// Admission is drawn above the line, and exhaust below it.
fn opening(dimensions: Dimensions, setting: Setting, end: End, kind: Flow) -> Text {
  points = curve(crank => {
    open = openings(dimensions, setting, crank, end)
    mm(if kind == :admission { open.admission } else { -open.exhaust })
  })

  "{first_degree},0 {points} {first_degree + 360},0"
}

table doing(state: Flow) -> Str {
  :admission => "takes air"
  :shut      => "is shut"
  :exhaust   => "exhausts"
}

pub view TurnChart(debrief: Debrief, crank: Angle) {
  var is_held = false

  fn scrub(event: PointerEvent) {
    if not @is_held { return }
    x = event.x * @layout.width / event.width - @layout.left
    along = (x / @layout.per_degree).round().to_int_clamped(0, 359)
    workshop.turn(shortest_turn(workshop.bench.crank, turned(along, first_degree)))
  }

  <figure class="instrument">
    <figcaption>
      <h3>"Round a full turn"</h3>
      <small id="chart-reading">
        "{crank}° after the head end: the head end {doing(flow(debrief.job.dimensions(), debrief.setting, crank, :head))}, "
        "and the crank end {doing(flow(debrief.job.dimensions(), debrief.setting, crank, :crank))}."
      </small>
    </figcaption>
    <svg
      id="turn-chart"
      viewBox="0 0 {@layout.width} 232"
      role="img"
      aria-label="Admission and exhaust at both ends, round a full turn"
      on.pointerdown={
        @is_held = event.button == 0
        scrub(event)
      }
      on.pointermove={scrub(event)}
      on.pointerup={@is_held = false}
      on.pointercancel={@is_held = false}
    >
      <Axis/>
      <Lane debrief={debrief} end={:head} y={36}/>
      <Lane debrief={debrief} end={:crank} y={110}/>
      <Speed debrief={debrief}/>
      <path class="cursor" d={line_at(turned(crank, -first_degree) + first_degree)}/>
    </svg>
    <small>"Dashed lines show a well-set valve. Drag across the chart to turn the engine."</small>
  </figure>
}

view Axis() {
  for (degree, label) in [(0, "Head end"), (90, "90°"), (180, "Crank end"), (270, "270°")]
      key degree {
    <path class="grid" class.dead-center={degree % 180 == 0} d={line_at(degree)}/>
    <text class="axis" x={x_of(degree)} y="226">{label}</text>
  }
}

view Lane(debrief: Debrief, end: End, y: Int) {
  live dimensions = debrief.job.dimensions()

  // A lane has 33 units each way, for the most that its port can ever be open.
  live widest = min(@dimensions.port_width, @dimensions.eccentric_throw + most_notches * notch)

  <text x="0" y={y}>
    if end == :head { "Head" } else { "Crank" }
  </text>
  <text x="0" y={y} dy="1.1em">"port"</text>
  <g
    class="lane {end.name}"
    transform="translate({x_of(0)} {y}) scale({@layout.per_degree} {-33.0 / mm(@widest)})"
  >
    for kind in [Flow.admission, Flow.exhaust] {
      <polygon class="open {kind.name}" points={opening(@dimensions, debrief.setting, end, kind)}/>
      <polyline class="ideal" points={opening(@dimensions, debrief.job.well_set(), end, kind)}/>
    }
  </g>
}

view Speed(debrief: Debrief) {
  live samples = debrief.run.last_turn

  <text x="0" y="185">"Speed"</text>
  if debrief.run.gait == :stalled {
    <text class="axis" x={x_of(middle_degree)} y="202">"It stalled."</text>
  } else {
    slowest = @samples.map(sample => sample.rpm).min() else panic("a turn has samples")
    fastest = @samples.map(sample => sample.rpm).max() else panic("a turn has samples")
    <g transform="translate({x_of(0)} 208) scale({@layout.per_degree} {-min(0.62, 62.0 / fastest)})">
      <polygon
        class="speed"
        points="{first_degree},0 {curve(crank => @samples[crank].rpm)} {first_degree + 360},0"
      />
    </g>
    <text id="speed-range" class="axis" x={x_of(middle_degree)} y="202">
      "{slowest.to_fixed(0)} to {fastest.to_fixed(0)} rpm"
    </text>
  }
}
