// Finding the piston's end positions with a steel rule.
//
// The piston hardly moves near an end, so the rule reads the same for several degrees there, just
// when the valve is moving fast. The fitter's answer is to scribe the flywheel at the same reading
// on either side of the end, and halve the distance.
import ./angle { Angle, cosine, cosine_falls, every_angle, shortest_turn, turned }
import ./dimensions { Dimensions, standard }
import ./linkage { End, crank_pin, dead_centers_are_the_ends, piston }
import ./slant { piston_follows_the_pin, piston_mirrors }

// What the rule reads to, in micrometers. Tenths of a millimeter do for the standard engine. Any
// other gets hundredths, which tell the degrees apart even on the shortest stroke.
pub fn graduation(dimensions: Dimensions) -> Int {
  if dimensions == standard { 100 } else { 10 }
}

// The rule's readings count graduations from the head end.
pub fn rule_length(dimensions: Dimensions) -> Int { dimensions.stroke() / graduation(dimensions) }

// A scribe goes 5% to 30% of the stroke from an end, where each degree moves the piston by a
// reading or more.
pub fn nearest_scribe(dimensions: Dimensions) -> Int { rule_length(dimensions).ceil_div(20) }

pub fn furthest_scribe(dimensions: Dimensions) -> Int { 3 * rule_length(dimensions) / 10 }

// A mark by eye has to be within 1.25% of one.
fn furthest_by_eye(dimensions: Dimensions) -> Int { rule_length(dimensions) / 80 }

pub type Refusal = too_near | too_far | not_turned | readings_differ | not_at_an_end

pub fn rule(dimensions: Dimensions, crank: Angle) -> Int {
  if dimensions == standard { standard_readings[crank] } else { read_off(dimensions, crank) }
}

// The build works these out, so that proofs can look them up.
const standard_readings: List<Int> = every_angle.map(crank => read_off(standard, crank))

fn read_off(dimensions: Dimensions, crank: Angle) -> Int {
  (piston(dimensions, crank) + graduation(dimensions) / 2) / graduation(dimensions)
}

pub fn nearer_end(dimensions: Dimensions, crank: Angle) -> End {
  if 2 * rule(dimensions, crank) < rule_length(dimensions) { :head } else { :crank }
}

fn from_end(dimensions: Dimensions, crank: Angle) -> Int {
  min(rule(dimensions, crank), rule_length(dimensions) - rule(dimensions, crank))
}

pub type Method = scribed | by_eye

// Where someone believes that a dead center is.
pub data Mark { end: End, crank: Angle, method: Method }

// How many degrees past the true dead center the mark is.
pub fn Mark.error(self) -> Int { shortest_turn(@end.dead_center, @crank) }

pub fn is_in_scribing_band(dimensions: Dimensions, crank: Angle) -> Bool {
  nearest_scribe(dimensions) <= from_end(dimensions, crank) <= furthest_scribe(dimensions)
}

pub fn check_first_scribe(dimensions: Dimensions, crank: Angle) {
  claim succeeds == is_in_scribing_band(dimensions, crank)

  if from_end(dimensions, crank) < nearest_scribe(dimensions) { fail Refusal.too_near }
  if from_end(dimensions, crank) > furthest_scribe(dimensions) { fail Refusal.too_far }
}

// Two scribes make a pair if they're in the band, at different places, and at the same reading.
pub spec fn is_a_pair(dimensions: Dimensions, first: Angle, second: Angle) -> Bool {
  is_in_scribing_band(dimensions, first)
    and second != first
    and rule(dimensions, second) == rule(dimensions, first)
}

pub fn halfway(dimensions: Dimensions, first: Angle, second: Angle) -> Mark {
  claim succeeds == is_a_pair(dimensions, first, second)

  // Any pair that's accepted gives the exact dead center, of the end that it was scribed at.
  spec end = nearer_end(dimensions, first)
  claim if succeeds {
    result == Mark { end, crank: end.dead_center, method: :scribed }
  }

  check_first_scribe(dimensions, first)
  if second == first { fail Refusal.not_turned }
  if rule(dimensions, second) != rule(dimensions, first) { fail Refusal.readings_differ }
  proof only_its_mirror_reads_the_same(dimensions, first, second)
  crank = turned(first, shortest_turn(first, second) / 2)
  Mark { end: nearer_end(dimensions, first), crank, method: :scribed }
}

pub fn by_eye(dimensions: Dimensions, crank: Angle) -> Mark {
  claim succeeds == (from_end(dimensions, crank) <= furthest_by_eye(dimensions))
  claim if succeeds {
    result == Mark { end: nearer_end(dimensions, crank), crank, method: :by_eye }
  }

  claim if succeeds and dimensions == standard { result.error().abs() <= 15 }

  if from_end(dimensions, crank) > furthest_by_eye(dimensions) { fail Refusal.not_at_an_end }
  Mark { end: nearer_end(dimensions, crank), crank, method: :by_eye }
}

// In the band, a reading comes up just twice in a turn, once on each side of the dead center.
proof fn only_its_mirror_reads_the_same(dimensions: Dimensions, first: Angle, second: Angle) {
  require is_a_pair(dimensions, first, second)
  claim first + second == 360
  claim (nearer_end(dimensions, first) == :head) == (first < 90 or first > 270)
  claim first != 90 and first != 270

  spec (a, b) = (min(first, 360 - first), min(second, 360 - second))
  rule_mirrors(dimensions, first)
  rule_mirrors(dimensions, second)
  if dimensions == standard {
    standard_readings_rise(min(a, b), max(a, b))
    prove (nearer_end(standard, a) == :head) == (a < 90) and a != 90
  } else {
    band_is_clear_of_the_ends(dimensions, a)
    if a != b { degrees_read_apart(dimensions, a, b) }
  }
}

proof fn rule_mirrors(dimensions: Dimensions, crank: Angle) {
  claim rule(dimensions, crank) == rule(dimensions, min(crank, 360 - crank))

  if dimensions == standard {
    prove standard_readings[crank] == standard_readings[min(crank, 360 - crank)]
  } else if crank > 0 {
    piston_mirrors(dimensions, crank)
  }
}

// On the way from the head end, the reading never falls, and in the band it rises at every degree.
proof fn standard_readings_rise(from: Angle, to: Angle) {
  require from <= to <= 180
  claim rule(standard, from) <= rule(standard, to)
  claim if from < to and is_in_scribing_band(standard, to) {
    rule(standard, from) < rule(standard, to)
  }

  if from < to {
    standard_readings_rise(from, to - 1)
    prove rule(standard, to - 1) + (if is_in_scribing_band(standard, to) { 1 } else { 0 })
      <= rule(standard, to)
  }
}

// On any other engine, the band starts 22° or more from a dead center, and ends short of halfway.
proof fn band_is_clear_of_the_ends(dimensions: Dimensions, crank: Angle) {
  require dimensions != standard and crank <= 180 and is_in_scribing_band(dimensions, crank)
  claim 22 <= crank <= 158 and crank != 90
  claim (nearer_end(dimensions, crank) == :head) == (crank < 90)

  spec throw = dimensions.crank_throw
  dead_centers_are_the_ends(dimensions)
  piston_follows_the_pin(dimensions, 0, crank)
  piston_follows_the_pin(dimensions, crank, 180)
  prove crank_pin(dimensions, 0).along == throw and crank_pin(dimensions, 180).along == -throw
  if crank <= 21 { pin_falls(dimensions, crank, 21) }
  if crank >= 159 { pin_falls(dimensions, 159, crank) }

  // In the middle of its swing, the pin has taken the piston more than 30% from either end.
  if crank <= 90 { pin_falls(dimensions, crank, 90) }
  if crank >= 90 { pin_falls(dimensions, 90, crank) }  // The same, from the other end.
  pin_falls(dimensions, 0, crank)
  pin_falls(dimensions, crank, 180)
}

// There a degree moves the crank pin 30 µm or more, and so the piston by more than a graduation.
proof fn degrees_read_apart(dimensions: Dimensions, crank: Angle, other: Angle) {
  require dimensions != standard and 22 <= crank <= 158 and other <= 180 and other != crank
  claim rule(dimensions, other) != rule(dimensions, crank)

  spec next = if other < crank { crank - 1 } else { crank + 1 }
  prove every step in 21..=158 { cosine(step) - cosine(step + 1) >= 6_390 }
  cosine_falls(min(next, other), max(next, other))
  mul_monotonic(6_390, (cosine(crank) - cosine(other)).abs(), dimensions.crank_throw)
  piston_follows_the_pin(dimensions, crank, other)
  reads_hundredths(dimensions, crank)
}

proof fn reads_hundredths(dimensions: Dimensions, crank: Angle) {
  require dimensions != standard
  claim -5 <= piston(dimensions, crank) - 10 * rule(dimensions, crank) < 5
}

proof fn pin_falls(dimensions: Dimensions, from: Angle, to: Angle) {
  require from <= to <= 180
  claim crank_pin(dimensions, from).along >= crank_pin(dimensions, to).along

  cosine_falls(from, to)
}

// Whatever the dimensions, both ends can be scribed, 40° either side of each.
pub proof fn both_ends_can_be_scribed(dimensions: Dimensions) {
  claim is_a_pair(dimensions, 40, 320) and nearer_end(dimensions, 40) == :head
  claim is_a_pair(dimensions, 140, 220) and nearer_end(dimensions, 140) == :crank

  rule_mirrors(dimensions, 320)
  rule_mirrors(dimensions, 220)
  dead_centers_are_the_ends(dimensions)
  piston_follows_the_pin(dimensions, 0, 40)
  piston_follows_the_pin(dimensions, 140, 180)
}
