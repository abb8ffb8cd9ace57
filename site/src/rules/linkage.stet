// Where the piston and the valve are, given the crank's angle. Nothing else in the program stores
// either position, so they can't disagree with the linkage.
//
// The cylinder is on the left of the shaft. An angle of 0 points at it, and forward is clockwise.
// The eccentric runs in a slotted yoke on the valve rod, so the rod moves just as its center does.
// Lengths are in micrometers.
import ./angle { Angle, cosine, every_angle, sine, turned, unit }
import ./dimensions { Dimensions, standard }

// The valve rod is adjusted in notches of 0.05 mm, and has thread for 30 of them each way.
pub const notch = 50
pub const most_notches = 30
pub type Notches = Int where -most_notches <= it <= most_notches

// The two things that can be adjusted: how much longer the valve rod is than its drawn length, and
// how far ahead of the crank the eccentric stands.
pub data Setting { rod: Notches, eccentric: Angle }

// The head end is the end of the cylinder that's further from the shaft.
pub table End | dead_center: Angle | label: Str  | title: Str {
  head        | 0                  | "head end"  | "Head end"
  crank       | 180                | "crank end" | "Crank end"
}

pub fn End.other(self) -> End {
  if self == :head { :crank } else { :head }
}

// A point that goes round the shaft, measured toward the cylinder and upward.
pub data Pin { along: Int, up: Int }

fn pin(throw: Int, angle: Angle) -> Pin {
  Pin { along: throw * cosine(angle) / unit, up: throw * sine(angle) / unit }
}

// Whether a point is, to within a micrometer each way, this far from the shaft and at this angle.
spec fn stands_at(point: Pin, throw: Int, angle: Angle) -> Bool {
  (unit * point.along - throw * cosine(angle)).abs() < unit
    and (unit * point.up - throw * sine(angle)).abs() < unit
}

pub fn crank_pin(dimensions: Dimensions, crank: Angle) -> Pin {
  claim stands_at(result, dimensions.crank_throw, crank)

  pin(dimensions.crank_throw, crank)
}

pub fn eccentric_center(dimensions: Dimensions, eccentric: Angle, crank: Angle) -> Pin {
  claim stands_at(result, dimensions.eccentric_throw, (crank + eccentric) % 360)

  pin(dimensions.eccentric_throw, turned(crank, eccentric))
}

// Whether the connecting rod, to within a micrometer, joins the pin to a crosshead that's this far
// from the shaft.
spec fn rod_reaches(dimensions: Dimensions, from: Pin, crosshead: Int) -> Bool {
  (run, rise) = (crosshead - from.along, from.up)
  length_squared = dimensions.connecting_rod * dimensions.connecting_rod
  run >= 0 and run * run + rise * rise <= length_squared < (run + 1) * (run + 1) + rise * rise
}

// How far the piston is from the head end of its stroke.
pub fn piston(dimensions: Dimensions, crank: Angle) -> Int {
  spec furthest = dimensions.crank_throw + dimensions.connecting_rod
  claim rod_reaches(dimensions, crank_pin(dimensions, crank), furthest - result)

  Dimensions { crank_throw, connecting_rod, .. } = dimensions
  Pin { along, up } = crank_pin(dimensions, crank)
  crosshead = along + (connecting_rod * connecting_rod - up * up).isqrt()
  crank_throw + connecting_rod - crosshead
}

// How far the valve is from the middle of its ports, toward the crank end. A longer rod pushes it
// the other way.
pub fn valve(dimensions: Dimensions, setting: Setting, crank: Angle) -> Int {
  // The yoke is the rod's length from the valve, and is level with the eccentric's center.
  spec yoke = -result - setting.rod * notch
  claim (unit * yoke - dimensions.eccentric_throw * cosine((crank + setting.eccentric) % 360)).abs()
    < unit

  -eccentric_center(dimensions, setting.eccentric, crank).along - setting.rod * notch
}

pub proof fn whole_turns_return_both(
  dimensions: Dimensions,
  setting: Setting,
  crank: Angle,
  whole_turns: i32,
) {
  claim piston(dimensions, turned(crank, 360 * Int(whole_turns))) == piston(dimensions, crank)
  claim valve(dimensions, setting, turned(crank, 360 * Int(whole_turns)))
    == valve(dimensions, setting, crank)
}

// Half a turn swings the valve just as far the other way, about a middle that only the rod sets.
pub proof fn swings_evenly(dimensions: Dimensions, setting: Setting, crank: Angle) {
  claim valve(dimensions, setting, crank) + valve(dimensions, setting, turned(crank, 180))
    == -2 * setting.rod * notch
}

// The valve goes its whole travel. It's nearest the head end when the eccentric points at the
// cylinder, and furthest when it points away.
pub proof fn travels_with_the_eccentric(dimensions: Dimensions, setting: Setting, crank: Angle) {
  spec nearest = valve(dimensions, setting, turned(0, -setting.eccentric))
  spec furthest = valve(dimensions, setting, turned(180, -setting.eccentric))
  claim furthest - nearest == dimensions.travel()
  claim nearest <= valve(dimensions, setting, crank) <= furthest
}

// Advancing the eccentric makes the valve do everything just that many degrees sooner.
pub proof fn advancing_is_sooner(
  dimensions: Dimensions,
  setting: Setting,
  crank: Angle,
  degrees: Angle,
) {
  claim valve(
    dimensions,
    Setting { ..setting, eccentric: turned(setting.eccentric, degrees) },
    crank,
  ) == valve(dimensions, setting, turned(crank, degrees))
}

// As the piston leaves the head end, the valve follows it just if the eccentric leads the crank.
pub proof fn leading_moves_it_toward_the_crank_end(dimensions: Dimensions, setting: Setting) {
  claim (valve(dimensions, setting, 1) > valve(dimensions, setting, 0)) == (setting.eccentric < 180)
  claim valve(dimensions, setting, 1) != valve(dimensions, setting, 0)

  each_degree_moves_it(dimensions.eccentric_throw, setting.eccentric)
}

// Even the shortest throw moves a micrometer with each degree.
proof fn each_degree_moves_it(throw: Int, angle: Angle) {
  require 2_000 <= throw <= 8_000

  spec (now, next) = (pin(throw, angle).along, pin(throw, turned(angle, 1)).along)
  claim if angle < 180 { next < now } else { next > now }

  spec (from, to) = (cosine(angle), cosine(turned(angle, 1)))
  if angle % 180 < 2 or angle % 180 >= 178 {
    prove if angle < 180 { next < now } else { next > now } by { cases angle }
  } else {
    prove if angle < 180 { from - to >= 500 } else { to - from >= 500 }
  }
}

// The dead centers are the piston's two end positions.
pub proof fn dead_centers_are_the_ends(dimensions: Dimensions) {
  claim piston(dimensions, End.head.dead_center) == 0
  claim piston(dimensions, End.crank.dead_center) == dimensions.stroke()
}

// With the standard dimensions it reaches them nowhere else. A small engine's piston can be within
// a micrometer of an end while it's still a degree away.
claim angles_at_an_end == [0, 180]

// The build works this out by trying every angle.
const angles_at_an_end: List<Angle> =
  every_angle.filter(crank => not (0 < piston(standard, crank) < standard.stroke()))
