// Proofs that the connecting rod's slant can only do so much. The rod is three throws long or more,
// so the piston goes at least 16/25 as far as the crank pin does along the stroke, and at most
// 34/25.
import ./angle { Angle, cosine, is_on_the_circle, mirrors, sine, unit }
import ./dimensions { Dimensions }
import ./linkage { crank_pin, piston }

// The 75 allows three micrometers for rounding.
pub proof fn piston_follows_the_pin(dimensions: Dimensions, from: Angle, to: Angle) {
  spec pin_moves = crank_pin(dimensions, from).along - crank_pin(dimensions, to).along
  spec piston_moves = piston(dimensions, to) - piston(dimensions, from)
  claim 25 * (piston_moves - pin_moves).abs() <= 9 * pin_moves.abs() + 75

  run_grows_slowly(dimensions, from, to)
  run_grows_slowly(dimensions, to, from)
}

pub proof fn piston_mirrors(dimensions: Dimensions, crank: Angle) {
  require crank > 0
  claim piston(dimensions, 360 - crank) == piston(dimensions, crank)

  mirrors(crank)
  spec (pin, mirror) = (crank_pin(dimensions, crank), crank_pin(dimensions, 360 - crank))
  prove mirror.along == pin.along and mirror.up == -pin.up
}

// How far the connecting rod reaches along the stroke.
spec fn run(dimensions: Dimensions, crank: Angle) -> Int {
  dimensions.crank_throw
    + dimensions.connecting_rod
    - piston(dimensions, crank)
    - crank_pin(dimensions, crank).along
}

proof fn run_grows_slowly(dimensions: Dimensions, one: Angle, other: Angle) {
  spec (a, b) = (crank_pin(dimensions, one), crank_pin(dimensions, other))
  claim 25 * (run(dimensions, one) - run(dimensions, other)) <= 9 * (a.along - b.along).abs() + 75

  spec (throw, rod) = (dimensions.crank_throw, dimensions.connecting_rod)
  spec (long, short) = (run(dimensions, one), run(dimensions, other))
  pin_is_on_its_circle(dimensions, one)
  pin_is_on_its_circle(dimensions, other)
  run_is_long(throw, rod, b.up, short)
  squares_differ(a.along, b.along, throw)
  roots_are_close(throw, long, short + 1, (a.along - b.along).abs())
}

proof fn pin_is_on_its_circle(dimensions: Dimensions, crank: Angle) {
  spec (pin, throw) = (crank_pin(dimensions, crank), dimensions.crank_throw)
  claim pin.along.abs() <= throw and pin.up.abs() <= throw
  claim (pin.along * pin.along + pin.up * pin.up - throw * throw).abs() <= 5 * throw

  is_on_the_circle(crank)
  square_is_near(throw, cosine(crank), pin.along)
  square_is_near(throw, sine(crank), pin.up)
  circle_scales(throw, cosine(crank), sine(crank))
}

proof fn square_is_near(throw: Int, ratio: Int, length: Int) {
  require throw > 0 and ratio.abs() <= unit and (unit * length - throw * ratio).abs() < unit
  claim length.abs() <= throw
  claim (unit * unit * (length * length) - (throw * ratio) * (throw * ratio)).abs()
    <= 2 * unit * unit * throw

  product_is_bounded(
    unit * length - throw * ratio,
    unit * length + throw * ratio,
    unit,
    2 * unit * throw,
  )
}

proof fn circle_scales(throw: Int, x: Int, y: Int) {
  require 0 < throw <= 50_000 and (x * x + y * y - unit * unit).abs() <= 2 * unit
  claim (
    (throw * x) * (throw * x) + (throw * y) * (throw * y) - unit * unit * (throw * throw)
  ).abs() <= unit * unit * throw

  product_is_bounded(throw * throw, x * x + y * y - unit * unit, 50_000 * throw, 2 * unit)
}

// The rod reaches √8 throws along the stroke at least.
proof fn run_is_long(throw: Int, rod: Int, up: Int, reach: Int) {
  require 0 < 3 * throw <= rod and up.abs() <= throw
  require reach >= 0 and rod * rod < (reach + 1) * (reach + 1) + up * up
  claim 5 * (reach + 1) > 14 * throw
}

proof fn squares_differ(a: Int, b: Int, throw: Int) {
  require a.abs() <= throw and b.abs() <= throw
  claim a * a - b * b <= 2 * ((a - b).abs() * throw)
}

proof fn roots_are_close(throw: Int, long: Int, short: Int, moved: Int) {
  require throw > 0 and moved >= 0 and long >= 0 and 5 * short > 14 * throw
  require long * long - short * short <= 2 * (moved * throw) + 10 * throw
  claim 28 * (long - short) <= 10 * moved + 50
}

proof fn product_is_bounded(a: Int, b: Int, most_a: Int, most_b: Int) {
  require a.abs() <= most_a and b.abs() <= most_b
  claim -(most_a * most_b) <= a * b <= most_a * most_b
}
