// These compare the whole-number linkage with the textbook's formulas, worked in millimeters.
import ./helpers { Sketch }

test "the piston follows the slider-crank formula at every degree" {
  for crank in 0..360 {
    radians = F64(crank).to_radians()
    expected = 100.0 - 20.0 * radians.cos() - (6400.0 - (20.0 * radians.sin()).powi(2)).sqrt()
    expect (F64(piston(standard, crank)) / 1000.0).is_near(expected, 0.003)
  }
}

test "the valve follows the eccentric's center, less the rod's extra length" (setting: Setting) {
  for crank in 0..360 {
    radians = F64(crank + setting.eccentric).to_radians()
    expected = -5.0 * radians.cos() - 0.05 * F64(setting.rod)
    expect (F64(valve(standard, setting, crank)) / 1000.0).is_near(expected, 0.003)
  }
}

// The connecting rod's slant puts the piston past halfway at a quarter turn: 100 - √(80² - 20²).
expect piston(standard, 90) == 22_541 and piston(standard, 270) == 22_541

test "both positions follow those formulas whatever the dimensions" (
  sketch: Sketch,
  setting: Setting,
) {
  dimensions = sketch.dimensions()
  (throw, rod) = (F64(dimensions.crank_throw), F64(dimensions.connecting_rod))
  for crank in 0..360 {
    radians = F64(crank).to_radians()
    crosshead = throw * radians.cos() + (rod * rod - (throw * radians.sin()).powi(2)).sqrt()
    expect F64(piston(dimensions, crank)).is_near(throw + rod - crosshead, 3.0)
    expect 0 <= piston(dimensions, crank) <= dimensions.stroke()
    yoke = F64(dimensions.eccentric_throw) * F64(crank + setting.eccentric).to_radians().cos()
    expect F64(valve(dimensions, setting, crank)).is_near(-yoke - 50.0 * F64(setting.rod), 2.0)
  }
}
