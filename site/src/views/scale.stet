// How an engine's dimensions are fitted to the pictures, whose unit is a millimeter of the standard
// engine. A valve may travel further than its piston does, so the two are scaled separately.
import ../rules/dimensions { Dimensions }
import ../rules/linkage { most_notches, notch }
import ./units { mm }

// The stroke is always drawn 40 units long, and the connecting rod in proportion to it.
pub fn at_stroke_scale(dimensions: Dimensions, micrometers: Int) -> F64 {
  40.0 / mm(dimensions.stroke()) * mm(micrometers)
}

// How much further from the shaft the cylinder stands than the standard engine's does.
pub fn setback(dimensions: Dimensions) -> F64 {
  at_stroke_scale(dimensions, dimensions.connecting_rod) - 80.0
}

// The valve and the face that it slides on. Each edge is measured from the middle, in units.
pub data ValveScale {
  units_per_mm: F64,
  exhaust_edge: F64,
  port_width: F64,
  port_edge: F64,
  valve_inside: F64,
  valve_outside: F64,
}

pub fn ValveScale.new(dimensions: Dimensions) -> ValveScale {
  (throw, port) = (mm(dimensions.eccentric_throw), mm(dimensions.port_width))
  (steam_lap, exhaust_lap) = (mm(dimensions.steam_lap), mm(dimensions.exhaust_lap))
  reach = throw + mm(most_notches * notch)

  // The figures don't give the bridges, or half of the exhaust port. They're 3 mm, unless the valve
  // would then uncover that port or shut it off.
  bridge = max(3.0, max(reach - port - steam_lap + 0.5, (reach + exhaust_lap) / 2.5))
  edge = 2.0 * bridge + port

  // The valve has 18 units each way in its chest, and the eccentric has 5 in its yoke.
  units_per_mm = min(18.0 / (edge + steam_lap + reach), 5.0 / throw)
  ValveScale {
    units_per_mm,
    exhaust_edge: units_per_mm * bridge,
    port_width: units_per_mm * port,
    port_edge: units_per_mm * edge,
    valve_inside: units_per_mm * (edge - port - exhaust_lap),
    valve_outside: units_per_mm * (edge + steam_lap),
  }
}

pub fn ValveScale.units(self, micrometers: Int) -> F64 { @units_per_mm * mm(micrometers) }

// The step from the valve's foot in to its body, which mustn't cut into the hollow.
pub fn ValveScale.shoulder(self) -> F64 { min(2.6, (@valve_outside - @valve_inside) / 2.0) }
