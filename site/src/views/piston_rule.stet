// A steel rule held against the crosshead, much enlarged.
import ../rules/bench { Bench }
import ../rules/dead_centers { furthest_scribe, nearest_scribe, rule, rule_length }
import ../rules/linkage { piston }
import ./figures { mm, tenths }

// The picture has one unit for each tenth of a millimeter.
pub view PistonRule(bench: Bench) {
  <figure class="instrument">
    <figcaption>
      <h3>"Rule on the piston"</h3>
      <b id="rule-reading">{tenths(rule(bench.crank))}</b>
    </figcaption>
    <svg viewBox="-20 -30 440 88" role="img" aria-label="The piston's place along its stroke">
      <rect class="blade" x="-14" width="428" height="36" rx="2"/>
      for start in [nearest_scribe, rule_length - furthest_scribe] {
        <rect class="band" x={start} width={furthest_scribe - nearest_scribe} height="36"/>
        <text class="note" x={start + (furthest_scribe - nearest_scribe) / 2} y="49">
          "scribe here"
        </text>
      }
      for at in 0..=rule_length by 5 {
        <path
          class="tick"
          d="M {at} 0 v {if at % 50 == 0 { 16 } else if at % 10 == 0 { 10 } else { 5 }}"
        />
        if at % 50 == 0 { <text x={at} y="28">"{at / 10}"</text> }
      }
      if bench.scribe is some(first) {
        <path class="scribe" d="M {rule(first)} -26 V 36"/>
      }
      <path
        class="needle"
        transform="translate({10.0 * mm(piston(bench.crank))} 0)"
        d="M 0 1 l -5 -13 v -10 h 10 v 10 z"
      />
    </svg>
  </figure>
}
