// The whole engine, from the side, measured from the shaft. Every moving part is placed by the
// linkage. The cylinder and all that's fixed to it are set back to suit the connecting rod.
import ../rules/bench { Bench }
import ../rules/linkage { crank_pin, eccentric_center, piston, valve }
import ./flywheel { Flywheel, Handle }
import ./scale { ValveScale, at_stroke_scale, setback }
import ./valve_section { ValveSection }

const cylinder_x = -150.0
const valve_rod_y = -32.6

pub view EnginePicture(bench: Bench) {
  live back = setback(bench.dimensions())

  // A long engine's labels are larger beside it, and need more room above it and to its left.
  live room = max(@back, 0.0) / 12.0
  live width = 250.0 + @back + @room

  <div class="engine" style.--picture-width={@width}>
    <svg
      viewBox="{55.0 - @width} {-56.0 - @room} {@width} {112.0 + @room}"
      role="img"
      aria-label="The engine, with its cylinder cut open"
    >
      <Materials/>
      <Flywheel bench={bench}/>
      <Frame back={@back}/>
      <g transform="translate({cylinder_x - @back} 0)">
        <ValveSection dimensions={bench.dimensions()} setting={bench.setting} crank={bench.crank}/>
        <Fittings/>
      </g>
      <PistonGear bench={bench} back={@back}/>
      <ValveGear bench={bench} back={@back}/>
      <Labels back={@back} room={@room}/>
    </svg>
    <Handle bench={bench}/>
  </div>
}

view Materials() {
  <defs>
    <pattern
      id="cut-iron"
      width="1.6"
      height="1.6"
      patternUnits="userSpaceOnUse"
      patternTransform="rotate(45)"
    >
      <rect width="1.6" height="1.6" fill="#66767b"/>
      <rect width="0.22" height="1.6" fill="#526166"/>
    </pattern>
    <linearGradient id="steel" x2="0" y2="1">
      <stop offset="0" stop-color="#aab6ba"/>
      <stop offset="0.3" stop-color="#f6fafa"/>
      <stop offset="1" stop-color="#7d8b90"/>
    </linearGradient>
    <linearGradient id="brass" x2="0" y2="1">
      <stop offset="0" stop-color="#c99f45"/>
      <stop offset="0.3" stop-color="#f7e09b"/>
      <stop offset="1" stop-color="#a2772a"/>
    </linearGradient>
  </defs>
}

view Frame(back: F64) {
  <rect class="plinth" x={-190.0 - back} y="49" width={240.0 + back} height="9" rx="2"/>
  <path class="painted" d="M -13 0 a 13 13 0 0 1 26 0 l 9 44 h -44 z"/>
  <g transform="translate({-back} 0)">
    <path class="painted" d="M -174 19 h 48 l 5 25 h -58 z M -112 -30 h 4 v 22 h -4 z"/>
    <path class="painted" d="M -96 8 h 32 l -7 10 l 4 26 h -26 l 4 -26 z"/>
    <path class="lining" d="M -85 21 h 10 l 3 19 h -16 z"/>
    <rect class="painted" x="-184" y="43.5" width={214.0 + back} height="6" rx="1.5"/>
    <rect class="steel" x="-120" y="-8.4" width="68" height="2.4" rx="0.6"/>
    <rect class="steel" x="-120" y="6" width="68" height="2.4" rx="0.6"/>
  </g>
}

view Fittings() {
  <path class="pipe" d="M -56 -49 H -18 q 5 0 5 5 v 3"/>
  <path class="pipe-bore" d="M -56 -49 H -18 q 5 0 5 5 v 5.5"/>
  <rect class="brass" x="-33" y="-21" width="3" height="42" rx="1"/>
  <rect class="brass" x="30" y="-21" width="3" height="42" rx="1"/>
  <rect class="brass" x="33" y="-4" width="4" height="8" rx="0.8"/>
  <rect class="brass" x="25" y={valve_rod_y - 3.0} width="4" height="6" rx="0.8"/>
}

view PistonGear(bench: Bench, back: F64) {
  live dimensions = bench.dimensions()
  live crosshead = at_stroke_scale(@dimensions, piston(@dimensions, bench.crank)) - (100.0 + back)
  live at = crank_pin(@dimensions, bench.crank)
  live pin = "{-at_stroke_scale(@dimensions, @at.along)} {-at_stroke_scale(@dimensions, @at.up)}"

  <path
    class="crank"
    transform="rotate({bench.crank})"
    d="M -20 -5 a 5 5 0 0 0 0 10 L 0 8 a 8 8 0 0 0 0 -16 z"
  />
  <g class="piston" transform="translate({@crosshead} 0)">
    <rect class="steel" x="-70" y="-1.6" width="70" height="3.2"/>
    <rect class="steel" x="-74" y="-14" width="8" height="28" rx="0.6"/>
    <path class="groove" d="M -71.5 -14 v 28 M -68.5 -14 v 28"/>
    <rect class="brass" x="-7" y="-6" width="14" height="12" rx="1.2"/>
  </g>
  <path class="rod-edge" d="M {@crosshead} 0 L {@pin}"/>
  <path class="connecting-rod" d="M {@crosshead} 0 L {@pin}"/>
  <circle class="steel joint" cx={@crosshead} r="2.8"/>
  <g transform="translate({@pin})">
    <circle class="brass joint" r="4.4"/>
    <circle class="steel joint" r="2"/>
  </g>
}

// The rod is in two halves, one fixed to the valve and one to the yoke, and a sleeve joins them.
view ValveGear(bench: Bench, back: F64) {
  live scale = ValveScale(bench.dimensions())
  live rod_end = cylinder_x + @scale.valve_outside - @scale.shoulder()
  live center = eccentric_center(bench.dimensions(), bench.setting.eccentric, bench.crank)

  <g
    class="valve-rod"
    transform="translate({@scale.units(valve(bench.dimensions(), bench.setting, bench.crank)) - back} {valve_rod_y})"
  >
    <rect class="steel" x={@rod_end} y="-1.1" width={-83.1 - @rod_end} height="2.2"/>
    <rect class="brass" x="-92" y="-2.8" width="3" height="5.6" rx="0.5"/>
  </g>
  <g class="yoke" transform="translate({-@scale.units(@center.along)} 0)">
    <rect class="steel" x={-86.0 - back} y={valve_rod_y - 1.1} width={86.0 + back} height="2.2"/>
    <rect class="brass" x={-87.0 - back} y={valve_rod_y - 2.2} width="13" height="4.4" rx="0.8"/>
    <path
      class="yoke-frame"
      d="M 0 {valve_rod_y} V -17.5 M -8 -17.5 h 16 q 4 0 4 4 v 27 q 0 4 -4 4 h -16 q -4 0 -4 -4 v -27 q 0 -4 4 -4"
    />
    <circle class="steel joint" cy={valve_rod_y} r="2.4"/>
  </g>
  <rect class="brass" x={-113.0 - back} y={valve_rod_y - 2.8} width="6" height="5.6" rx="0.8"/>
  <g
    class="eccentric"
    transform="translate({-@scale.units(@center.along)} {-@scale.units(@center.up)}) rotate({bench.crank + bench.setting.eccentric})"
  >
    <circle class="copper joint" r="10.8"/>
    <circle class="grub-screw" cx="-6.5" r="1.3"/>
  </g>
  <circle class="steel joint" r="3.6"/>
}

// As the labels grow, each moves away from the part or the edge that it would run into.
view Labels(back: F64, room: F64) {
  live lower = room / 3.0

  <g class="labels">
    <g transform="translate({-back} 0)">
      <text x="-166" y={27.0 + @lower}>"Head"<tspan x="-166" dy="1.1em">"end"</tspan></text>
      <text x="-134" y={27.0 + @lower}>"Crank"<tspan x="-134" dy="1.1em">"end"</tspan></text>
      <text x={-185.0 - room / 2.0} y={-41.0 + @lower}>"Air in"</text>
      <text x={-140.0 + room} y="-48">"Slide valve"</text>
      <path d="M -144 -46.5 L -148 -35"/>
      <text x="-82" y="-42">"Valve rod"</text>
      <path d="M -82 -40.5 v 4"/>
    </g>
    <text x={39.0 - room} y="-49.5">"Forward"</text>
    <path class="arrow" d="M 21 -46.6 A 51 51 0 0 1 44 -25.8 m -3.4 -1.4 l 3.4 1.4 l 0.4 -3.6"/>
    <text x="0" y={33.0 + @lower}>"Eccentric"</text>
    <path d="M 0 28 V 8"/>
  </g>
}
