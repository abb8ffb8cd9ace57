// The flywheel's picture, and the handle that lies over it to turn it.
import ../rules/angle { Angle, shortest_turn, turned }
import ../rules/bench { Bench }
import ../rules/linkage { End }
import ../workshop

pub view Flywheel(bench: Bench) {
  <g class="flywheel" transform="rotate({bench.on_scale(bench.crank)})">
    for spoke in 0..6 {
      <path
        class="spoke"
        transform="rotate({spoke * 60})"
        d="M -3 0 C -4 -14 3 -22 0 -38 h 4.5 C 8 -22 2 -14 3 0 z"
      />
    }
    <circle class="web" r="37"/>
    <circle class="rim" r="42.5"/>
    for tick in 0..72 {
      <g transform="rotate({-5 * tick})">
        <path class="tick" d="M 0 -46.5 v {if tick % 2 == 0 { 2.4 } else { 1.3 }}"/>
        if tick % 6 == 0 { <text class="degrees" y="-40">"{5 * tick}"</text> }
      </g>
    }
    if bench.scribe is some(first) {
      <path class="scribe" transform="rotate({-bench.on_scale(first)})" d="M 0 -46.5 v 8"/>
    }
    for end in End.all {
      mark = bench.mark(end) else continue
      <g class="mark {end.name}" transform="rotate({-bench.on_scale(mark.crank)})">
        <path d="M 0 -46.5 l 3 3.2 v 6.3 h -6 v -6.3 z"/>
        <text y="-38.6">
          if end == :head { "H" } else { "C" }
        </text>
      </g>
    }
  </g>
  <path class="pointer" d="M 0 -46.8 l -2.2 -5 h 4.4 z"/>
}

// Who has hold of the wheel, and the direction from the shaft in which they last had it.
data Grip { pointer: Int, bearing: Angle }

// Close to the shaft, the least movement would spin the wheel wildly, so that has no bearing.
fn bearing_of(event: PointerEvent) -> Angle? {
  (x, y) = (event.x - event.width / 2.0, event.y - event.height / 2.0)
  if x.hypot(y) < event.width / 20.0 { return none }
  turned(0, try y.atan2(x).to_degrees().round().to_int())
}

pub view Handle(bench: Bench) {
  var grip: Grip? = none

  fn take_hold(event: PointerEvent) {
    if event.button != 0 or (@grip is some(held) and held.pointer != event.id) { return }
    @grip = bearing_of(event).map(bearing => Grip { pointer: event.id, bearing })
  }

  fn let_go(event: PointerEvent) {
    if @grip?.pointer == event.id { @grip = none }
  }

  fn follow(event: PointerEvent) {
    held = @grip else return
    bearing = bearing_of(event) else return
    if held.pointer != event.id { return }
    workshop.turn(shortest_turn(held.bearing, bearing))
    @grip = Grip { ..held, bearing }
  }

  <div
    class="handle"
    class.held={@grip is not none}
    role="slider"
    tabindex="0"
    aria-label="Flywheel"
    aria-valuemin="0"
    aria-valuemax="359"
    aria-valuenow={bench.on_scale(bench.crank)}
    on.pointerdown={take_hold(event)}
    on.pointermove={follow(event)}
    on.pointerup={let_go(event)}
    on.pointercancel={let_go(event)}
  ></div>
}
