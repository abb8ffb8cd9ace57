// The cylinder block, the chest and the valve, cut in half. The origin is the middle of the bore.
import ../rules/angle { Angle }
import ../rules/dimensions { Dimensions }
import ../rules/linkage { End, Setting, piston, valve }
import ../rules/ports { flow }
import ./scale { ValveScale, at_stroke_scale }

// The height of the face that the valve slides on.
pub const face = -27.0

// Which way an end lies from the middle of the cylinder.
pub fn side(end: End) -> F64 {
  if end == :head { -1.0 } else { 1.0 }
}

pub view ValveSection(dimensions: Dimensions, setting: Setting, crank: Angle) {
  live piston_x = at_stroke_scale(dimensions, piston(dimensions, crank)) - 20.0
  live scale = ValveScale(dimensions)

  <rect class="casting" x="-25" y="-42" width="50" height="17" rx="2"/>
  <rect class="casting" x="-30" y={face} width="60" height="46" rx="1.5"/>
  <rect class="air admission" x="-22" y="-39" width="44" height="12"/>

  half = @scale.exhaust_edge

  <path
    class="air exhaust"
    d="M {-half} {face} v 5.5 a {half} {half} 0 0 0 {2.0 * half} 0 v -5.5 z"
  />
  <circle class="outlet" cy="-21.5" r="1.7"/>
  for end in End.all {
    out = side(end)
    port_middle = @scale.port_edge - @scale.port_width / 2.0
    <g class="chamber {end.name} {flow(dimensions, setting, crank, end).name}">
      <path
        class="passage"
        stroke-width={@scale.port_width}
        d="M {out * port_middle} {face} v 4 q 0 4 {out * 4.0} 4 H {out * 22.5} q {out * 3.0} 0 {out * 3.0} 3 v 3"
      />
      <path class="air" d="M {out * 27.0} -14 H {@piston_x} v 28 H {out * 27.0} z"/>
    </g>
  }

  (inside, outside, shoulder) = (@scale.valve_inside, @scale.valve_outside, @scale.shoulder())

  <g class="valve" transform="translate({@scale.units(valve(dimensions, setting, crank))} {face})">
    <path
      class="slide"
      d="M {-outside} 0 v -2.4 h {shoulder} V -7.5 H {outside - shoulder} V -2.4 h {shoulder} V 0 z"
    />
    <path
      class="air exhaust"
      d="M {-inside} 0 v -2 q 0 -1.8 1.8 -1.8 H {inside - 1.8} q 1.8 0 1.8 1.8 v 2 z"
    />
  </g>
}
