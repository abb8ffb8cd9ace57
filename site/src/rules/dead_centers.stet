// Finding the piston's end positions with a steel rule.
//
// The piston hardly moves near an end, so the rule reads the same for several degrees there, just
// when the valve is moving fast. The fitter's answer is to scribe the flywheel at the same reading
// on either side of the end, and halve the distance.
import ./angle { Angle, every_angle, shortest_turn, turned }
import ./linkage { End, piston, stroke }

// The rule reads in tenths of a millimeter, from the head end.
pub const rule_length = stroke / 100

// A scribe has to be this far from an end, where each degree moves the piston by a reading or more.
pub const nearest_scribe = 20
pub const furthest_scribe = 120

// A mark by eye has to be at least this close to one.
pub const furthest_by_eye = 5

pub type Refusal = too_near | too_far | not_turned | readings_differ | not_at_an_end

// The build works out the reading at every angle, so that proofs can look them up.
const readings: List<Int> = every_angle.map(crank => (piston(crank) + 50) / 100)

pub fn rule(crank: Angle) -> Int { readings[crank] }

pub fn nearer_end(crank: Angle) -> End {
  if 2 * rule(crank) < rule_length { :head } else { :crank }
}

fn from_end(crank: Angle) -> Int { min(rule(crank), rule_length - rule(crank)) }

pub type Method = scribed | by_eye

// Where someone believes that a dead center is.
pub data Mark { end: End, crank: Angle, method: Method }

// How many degrees past the true dead center the mark is.
pub fn Mark.error(self) -> Int { shortest_turn(@end.dead_center, @crank) }

pub fn is_in_scribing_band(crank: Angle) -> Bool {
  nearest_scribe <= from_end(crank) <= furthest_scribe
}

pub fn check_first_scribe(crank: Angle) {
  claim succeeds == is_in_scribing_band(crank)

  if from_end(crank) < nearest_scribe { fail Refusal.too_near }
  if from_end(crank) > furthest_scribe { fail Refusal.too_far }
}

// Two scribes make a pair if they're in the band, at different places, and at the same reading.
pub spec fn is_a_pair(first: Angle, second: Angle) -> Bool {
  is_in_scribing_band(first) and second != first and rule(second) == rule(first)
}

pub fn halfway(first: Angle, second: Angle) -> Mark {
  claim succeeds == is_a_pair(first, second)

  // Any pair that's accepted gives the exact dead center, of the end that it was scribed at.
  spec end = nearer_end(first)
  claim if succeeds {
    result == Mark { end, crank: end.dead_center, method: :scribed }
  }

  check_first_scribe(first)
  if second == first { fail Refusal.not_turned }
  if rule(second) != rule(first) { fail Refusal.readings_differ }
  proof only_its_mirror_reads_the_same(first, second)
  crank = turned(first, shortest_turn(first, second) / 2)
  Mark { end: nearer_end(first), crank, method: :scribed }
}

pub fn by_eye(crank: Angle) -> Mark {
  claim succeeds == (from_end(crank) <= furthest_by_eye)
  claim if succeeds {
    result == Mark { end: nearer_end(crank), crank, method: :by_eye }
  }

  claim if succeeds { result.error().abs() <= 15 }

  if from_end(crank) > furthest_by_eye { fail Refusal.not_at_an_end }
  Mark { end: nearer_end(crank), crank, method: :by_eye }
}

// In the band, a reading comes up just twice in a turn, once on each side of the dead center.
proof fn only_its_mirror_reads_the_same(first: Angle, second: Angle) {
  require is_a_pair(first, second)
  claim first + second == 360
  claim (nearer_end(first) == :head) == (first < 90 or first > 270)
  claim first != 90 and first != 270

  prove rule(first) == rule(min(first, 360 - first))
  prove rule(second) == rule(min(second, 360 - second))

  (a, b) = (min(first, 360 - first), min(second, 360 - second))
  readings_rise(min(a, b), max(a, b))
}

// On the way from the head end, the reading never falls, and in the band it rises at every degree.
proof fn readings_rise(from: Angle, to: Angle) {
  require from <= to <= 180
  claim rule(from) <= rule(to)
  claim if from < to and is_in_scribing_band(to) { rule(from) < rule(to) }

  if from < to {
    readings_rise(from, to - 1)
    prove rule(to - 1) + (if is_in_scribing_band(to) { 1 } else { 0 }) <= rule(to)
  }
}
