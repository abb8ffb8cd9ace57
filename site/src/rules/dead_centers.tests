test "the rule can't tell the degrees near an end apart" {
  expect every_angle.filter(crank => rule(standard, crank) == 0) == [0, 1, 2, 3, 357, 358, 359]
  expect every_angle.count(crank => rule(standard, crank) == 400) == 9
}

test "every first scribe that's accepted has a partner on the other side of its end" {
  var accepted = 0
  for first in every_angle {
    check_first_scribe(standard, first) catch _ { continue }
    expect halfway(standard, first, turned(0, -first)).error() == 0
    accepted += 1
  }

  expect accepted > 120
}

expect halfway(standard, 330, 30) == Mark { end: :head, crank: 0, method: :scribed }
expect halfway(standard, 220, 140) == Mark { end: :crank, crank: 180, method: :scribed }
expect halfway(standard, 330, 330) fails Refusal.not_turned
expect halfway(standard, 330, 31) fails Refusal.readings_differ
expect halfway(standard, 355, 5) fails Refusal.too_near
expect halfway(standard, 270, 90) fails Refusal.too_far
expect by_eye(standard, 357).error() == -3 and by_eye(standard, 184).error() == 4
expect by_eye(standard, 30) fails Refusal.not_at_an_end

test "the rule reads the piston's place to the nearest tenth of a millimeter" {
  for crank in every_angle {
    expect -50 <= piston(standard, crank) - 100 * rule(standard, crank) < 50
  }
}

// The shortest rod slows the piston most at the crank end, and the longest at the head end.
test "on every stroke, scribes go 5% to 30% from an end, and pair only with their mirrors" {
  throws = each(3, 10)
  for crank_throw in 5_000..=50_000 by 35 {
    dimensions = Dimensions { ..standard, crank_throw, connecting_rod: throws * crank_throw }
    readings = every_angle.map(crank => rule(dimensions, crank))
    for crank, reading in readings {
      expect -5 <= piston(dimensions, crank) - 10 * reading < 5
      part = F64(10 * min(reading, crank_throw / 5 - reading)) / F64(2 * crank_throw)
      expect is_in_scribing_band(dimensions, crank) == (0.05 <= part <= 0.3)
      if is_in_scribing_band(dimensions, crank) {
        expect readings.count(other => other == reading) == 2
        expect halfway(dimensions, crank, turned(0, -crank)).error() == 0
      }

      if part <= 0.0125 {
        expect by_eye(dimensions, crank).error().abs() <= 16
      } else {
        expect by_eye(dimensions, crank) fails Refusal.not_at_an_end
      }
    }
  }
}
