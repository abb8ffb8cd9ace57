import ../rules/dimensions { standard }
import ../rules/helpers { Sketch }

test "the standard engine is drawn at a unit to the millimeter" {
  scale = ValveScale(standard)
  expect scale.units_per_mm == 1.0 and scale.port_edge == 9.0 and scale.valve_outside == 11.5
  expect setback(standard) == 0.0
}

test "any valve is drawn with its own laps, and stays in its chest and over its exhaust" (
  sketch: Sketch,
) {
  dimensions = sketch.dimensions()
  scale = ValveScale(dimensions)
  expect (scale.valve_outside - scale.port_edge).is_near(scale.units(dimensions.steam_lap), 0.001)
  expect (scale.port_edge - scale.port_width - scale.valve_inside).is_near(
    scale.units(dimensions.exhaust_lap),
    0.001,
  )

  reach = scale.units(dimensions.eccentric_throw + 1_500)
  expect scale.valve_outside + reach < 18.001 and scale.valve_outside - reach > scale.exhaust_edge
  expect reach - scale.valve_inside < scale.exhaust_edge

  // The hollow's corners and the outlet have room, and the rod's end stays in its sleeve.
  expect scale.valve_inside > 1.8 and scale.exhaust_edge > 1.7 and scale.units(1_500) < 3.9
}
