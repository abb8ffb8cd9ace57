// Finding the piston's end positions with a steel rule.
//
// The piston hardly moves near an end, so the rule reads the same for several degrees there, just
// when the valve is moving fast. The fitter's answer is to scribe the flywheel at the same reading
// on either side of the end, and halve the distance.
import ./angle { Angle, every_angle, shortest_turn, turned }
import ./linkage { End, piston, stroke }

// The rule reads in tenths of a millimeter, from the head end.
pub const rule_length = stroke / 100

// A scribe has to be this far from an end, where each degree moves the piston by a reading or more.
pub const nearest_scribe = 20
pub const furthest_scribe = 120

// A mark by eye has to be at least this close to one.
pub const furthest_by_eye = 5

pub type Refusal = too_near | too_far | not_turned | readings_differ | not_at_an_end

pub fn rule(crank: Angle) -> Int { (piston(crank) + 50) / 100 }

pub fn nearer_end(crank: Angle) -> End {
  if 2 * rule(crank) < rule_length { :head } else { :crank }
}

fn from_end(crank: Angle) -> Int { min(rule(crank), rule_length - rule(crank)) }

pub type Method = scribed | by_eye

// Where someone believes that a dead center is.
pub data Mark { end: End, crank: Angle, method: Method }

// How many degrees past the true dead center the mark is.
pub fn Mark.error(self) -> Int { shortest_turn(@end.dead_center, @crank) }

pub fn is_in_scribing_band(crank: Angle) -> Bool {
  nearest_scribe <= from_end(crank) <= furthest_scribe
}

pub fn check_first_scribe(crank: Angle) {
  claim succeeds == is_in_scribing_band(crank)

  if from_end(crank) < nearest_scribe { fail Refusal.too_near }
  if from_end(crank) > furthest_scribe { fail Refusal.too_far }
}

pub fn halfway(first: Angle, second: Angle) -> Mark {
  claim if succeeds { rule(second) == rule(first) }

  check_first_scribe(first)
  if second == first { fail Refusal.not_turned }
  if rule(second) != rule(first) { fail Refusal.readings_differ }
  crank = turned(first, shortest_turn(first, second) / 2)
  Mark { end: nearer_end(first), crank, method: :scribed }
}

pub fn by_eye(crank: Angle) -> Mark {
  if from_end(crank) > furthest_by_eye { fail Refusal.not_at_an_end }
  Mark { end: nearer_end(crank), crank, method: :by_eye }
}

// Any two scribes that are accepted give the exact dead center. The build tries every pair that
// reads the same, and `halfway` claims to refuse the rest.
claim scribing_is_exact

const readings: List<Int> = every_angle.map(rule)

const scribing_is_exact: Bool = every_angle.all(first => {
  every_angle.all(
    second => readings[second] != readings[first] or is_exact_or_refused(first, second)
  )
})

fn is_exact_or_refused(first: Angle, second: Angle) -> Bool {
  mark = halfway(first, second) catch _ { return true }
  mark.crank == mark.end.dead_center
}
