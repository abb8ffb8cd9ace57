// These compare the whole-number linkage with the textbook's formulas, worked in millimeters.

test "the piston follows the slider-crank formula at every degree" {
  for crank in 0..360 {
    radians = F64(crank).to_radians()
    expected = 100.0 - 20.0 * radians.cos() - (6400.0 - (20.0 * radians.sin()).powi(2)).sqrt()
    expect (F64(piston(crank)) / 1000.0).is_near(expected, 0.003)
  }
}

test "the valve follows the eccentric's center, less the rod's extra length" (setting: Setting) {
  for crank in 0..360 {
    radians = F64(crank + setting.eccentric).to_radians()
    expected = -5.0 * radians.cos() - 0.05 * F64(setting.rod)
    expect (F64(valve(setting, crank)) / 1000.0).is_near(expected, 0.003)
  }
}

// The connecting rod's slant puts the piston past halfway at a quarter turn: 100 - √(80² - 20²).
expect piston(90) == 22_541 and piston(270) == 22_541
