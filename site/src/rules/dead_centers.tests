test "the rule can't tell the degrees near an end apart" {
  expect every_angle.filter(crank => rule(crank) == 0) == [0, 1, 2, 3, 357, 358, 359]
  expect every_angle.count(crank => rule(crank) == 400) == 9
}

test "every first scribe that's accepted has a partner on the other side of its end" {
  var accepted = 0
  for first in every_angle {
    check_first_scribe(first) catch _ { continue }
    expect halfway(first, turned(0, -first)).error() == 0
    accepted += 1
  }

  expect accepted > 120
}

expect halfway(330, 30) == Mark { end: :head, crank: 0, method: :scribed }
expect halfway(220, 140) == Mark { end: :crank, crank: 180, method: :scribed }
expect halfway(330, 330) fails Refusal.not_turned
expect halfway(330, 31) fails Refusal.readings_differ
expect halfway(355, 5) fails Refusal.too_near
expect halfway(270, 90) fails Refusal.too_far
expect by_eye(357).error() == -3 and by_eye(184).error() == 4
expect by_eye(30) fails Refusal.not_at_an_end

test "the rule reads the piston's place to the nearest tenth of a millimeter" {
  for crank in every_angle { expect -50 <= piston(crank) - 100 * rule(crank) < 50 }
}
