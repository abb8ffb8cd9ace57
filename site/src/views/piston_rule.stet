// A steel rule held against the crosshead, much enlarged.
import ../rules/bench { Bench }
import ../rules/dead_centers { furthest_scribe, graduation, nearest_scribe, rule }
import ../rules/dimensions { Dimensions }
import ../rules/linkage { piston }
import ./units { on_rule }

// The stroke is 400 units long in the picture, whatever its real length.
fn x_of(dimensions: Dimensions, micrometers: Int) -> F64 {
  F64(400 * micrometers) / F64(dimensions.stroke())
}

fn x_of_reading(dimensions: Dimensions, reading: Int) -> F64 {
  x_of(dimensions, reading * graduation(dimensions))
}

pub view PistonRule(bench: Bench) {
  live dimensions = bench.dimensions()

  <figure class="instrument">
    <figcaption>
      <h3>"Rule on the piston"</h3>
      <b id="rule-reading">{on_rule(@dimensions, rule(@dimensions, bench.crank))}</b>
    </figcaption>
    <svg viewBox="-20 -30 440 88" role="img" aria-label="The piston's place along its stroke">
      <Blade dimensions={@dimensions}/>
      if bench.scribe is some(first) {
        <path class="scribe" d="M {x_of_reading(@dimensions, rule(@dimensions, first))} -26 V 36"/>
      }
      <path
        class="needle"
        transform="translate({x_of(@dimensions, piston(@dimensions, bench.crank))} 0)"
        d="M 0 1 l -5 -13 v -10 h 10 v 10 z"
      />
    </svg>
  </figure>
}

// How many micrometers apart the short ticks are, the longer ones, and those with numbers.
table tick_spacing(stroke: Int) -> (Int, Int, Int) {
  10_000..=24_999 => (200, 1_000, 2_000)
  25_000..=59_999 => (500, 1_000, 5_000)
  else            => (1_000, 5_000, 10_000)
}

view Blade(dimensions: Dimensions) {
  near = x_of_reading(dimensions, nearest_scribe(dimensions))
  far = x_of_reading(dimensions, furthest_scribe(dimensions))
  (short, longer, numbered) = tick_spacing(dimensions.stroke())

  <rect class="blade" x="-14" width="428" height="36" rx="2"/>
  for i, start in [near, 400.0 - far] key i {
    <rect class="band" x={start} width={far - near} height="36"/>
    <text class="note" x={start + (far - near) / 2.0} y="49">"scribe here"</text>
  }
  for tick in 0..=dimensions.stroke() / short {
    at = tick * short
    length = if at % numbered == 0 { 16 } else if at % longer == 0 { 10 } else { 5 }
    <path class="tick" d="M {x_of(dimensions, at)} 0 v {length}"/>
    if at % numbered == 0 {
      <text x={x_of(dimensions, at)} y="28">"{at / 1_000}"</text>
    }
  }
}
