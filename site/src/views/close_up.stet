// The valve on its ports, much enlarged, with a scale at the outer edge of each.
import ../rules/bench { Bench }
import ../rules/linkage { End }
import ./scale { ValveScale }
import ./units { hundredths }
import ./valve_section { ValveSection, face, side }

pub view CloseUp(bench: Bench) {
  <figure class="instrument">
    <figcaption><h3>"The valve, close up"</h3><small>"Each tick is 0.5 mm."</small></figcaption>
    <svg viewBox="-22 -35.4 44 12" role="img" aria-label="The valve on its two ports">
      <ValveSection dimensions={bench.dimensions()} setting={bench.setting} crank={bench.crank}/>
      for end in End.all { <PortScale bench={bench} end={end}/> }
    </svg>
  </figure>
}

view PortScale(bench: Bench, end: End) {
  live scale = ValveScale(bench.dimensions())
  live edge = side(end) * @scale.port_edge

  for tick in -6..=6 {
    <path
      class="tick"
      d="M {@edge + @scale.units(500 * tick)} {face} v {if tick % 2 == 0 { 0.8 } else { 0.45 }}"
    />
  }
  <text x={side(end) * min(@scale.port_edge + 5.5, 17.0)} y={face + 2.7}>"{end.title} port"</text>
  if bench.is_at_mark(end) and bench.lead(end) is some(lead) {
    valve_edge = @edge - side(end) * @scale.units(10 * lead.gap)
    <path class="gauge" d="M {@edge} {face} v -3.6 H {valve_edge} V {face}"/>
    <text class="gap" x={(@edge + valve_edge) / 2.0 + side(end) * 2.0} y={face - 4.2}>
      {hundredths(lead.gap)}
    </text>
  }
}
