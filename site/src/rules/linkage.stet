// Where the piston and the valve are, given the crank's angle. Nothing else in the program stores
// either position, so they can't disagree with the linkage.
//
// The cylinder is on the left of the shaft. An angle of 0 points at it, and forward is clockwise.
// Lengths are in micrometers.
import ./angle { Angle, cosine, every_angle, sine, turned, unit }

pub const crank_throw = 20_000
pub const connecting_rod = 80_000
pub const stroke = 2 * crank_throw

// The eccentric runs in a slotted yoke on the valve rod, so the rod moves just as its center does.
pub const eccentric_throw = 5_000

// The valve rod is adjusted in notches of 0.05 mm, and has thread for 30 of them each way.
pub const notch = 50
pub const most_notches = 30
pub type Notches = Int where -most_notches <= it <= most_notches

// The two things that can be adjusted: how much longer the valve rod is than its drawn length, and
// how far ahead of the crank the eccentric stands.
pub data Setting { rod: Notches, eccentric: Angle }

// The head end is the end of the cylinder that's further from the shaft.
pub table End | dead_center: Angle | label: Str  | title: Str {
  head        | 0                  | "head end"  | "Head end"
  crank       | 180                | "crank end" | "Crank end"
}

pub fn End.other(self) -> End {
  if self == :head { :crank } else { :head }
}

// A point that goes round the shaft, measured toward the cylinder and upward.
pub data Pin { along: Int, up: Int }

fn pin(throw: Int, angle: Angle) -> Pin {
  Pin { along: throw * cosine(angle) / unit, up: throw * sine(angle) / unit }
}

// Whether a point is, to within a micrometer each way, this far from the shaft and at this angle.
spec fn stands_at(point: Pin, throw: Int, angle: Angle) -> Bool {
  (unit * point.along - throw * cosine(angle)).abs() < unit
    and (unit * point.up - throw * sine(angle)).abs() < unit
}

pub fn crank_pin(crank: Angle) -> Pin {
  claim stands_at(result, crank_throw, crank)

  pin(crank_throw, crank)
}

pub fn eccentric_center(eccentric: Angle, crank: Angle) -> Pin {
  claim stands_at(result, eccentric_throw, (crank + eccentric) % 360)

  pin(eccentric_throw, turned(crank, eccentric))
}

// Whether the connecting rod, to within a micrometer, joins the pin to a crosshead that's this far
// from the shaft.
spec fn rod_reaches(from: Pin, crosshead: Int) -> Bool {
  (run, rise) = (crosshead - from.along, from.up)
  length_squared = connecting_rod * connecting_rod
  run >= 0 and run * run + rise * rise <= length_squared < (run + 1) * (run + 1) + rise * rise
}

// How far the piston is from the head end of its stroke.
pub fn piston(crank: Angle) -> Int {
  claim rod_reaches(crank_pin(crank), crank_throw + connecting_rod - result)

  Pin { along, up } = crank_pin(crank)
  crosshead = along + (connecting_rod * connecting_rod - up * up).isqrt()
  crank_throw + connecting_rod - crosshead
}

// How far the valve is from the middle of its ports, toward the crank end. A longer rod pushes it
// the other way.
pub fn valve(setting: Setting, crank: Angle) -> Int {
  // The yoke is the rod's length from the valve, and is level with the eccentric's center.
  spec yoke = -result - setting.rod * notch
  claim (unit * yoke - eccentric_throw * cosine((crank + setting.eccentric) % 360)).abs() < unit

  -eccentric_center(setting.eccentric, crank).along - setting.rod * notch
}

pub proof fn whole_turns_return_both(setting: Setting, crank: Angle, whole_turns: i32) {
  claim piston(turned(crank, 360 * Int(whole_turns))) == piston(crank)
  claim valve(setting, turned(crank, 360 * Int(whole_turns))) == valve(setting, crank)
}

// Half a turn swings the valve just as far the other way, about a middle that only the rod sets.
pub proof fn swings_evenly(setting: Setting, crank: Angle) {
  claim valve(setting, crank) + valve(setting, turned(crank, 180)) == -2 * setting.rod * notch
}

// The valve travels 10 mm. It's nearest the head end when the eccentric points at the cylinder, and
// furthest when it points away.
pub proof fn travels_with_the_eccentric(setting: Setting, crank: Angle) {
  spec nearest = valve(setting, turned(0, -setting.eccentric))
  spec furthest = valve(setting, turned(180, -setting.eccentric))
  claim furthest - nearest == 10_000
  claim nearest <= valve(setting, crank) <= furthest
}

// Advancing the eccentric makes the valve do everything just that many degrees sooner.
pub proof fn advancing_is_sooner(setting: Setting, crank: Angle, degrees: Angle) {
  claim valve(Setting { ..setting, eccentric: turned(setting.eccentric, degrees) }, crank)
    == valve(setting, turned(crank, degrees))
}

// As the piston leaves the head end, the valve follows it just if the eccentric leads the crank.
pub proof fn leading_moves_it_toward_the_crank_end(setting: Setting) {
  claim (valve(setting, 1) > valve(setting, 0)) == (setting.eccentric < 180)
  claim valve(setting, 1) != valve(setting, 0)

  spec eccentric = setting.eccentric
  prove if eccentric < 180 {
    eccentric_center(eccentric, 1).along < eccentric_center(eccentric, 0).along
  } else {
    eccentric_center(eccentric, 1).along > eccentric_center(eccentric, 0).along
  } by {
    cases eccentric
  }
}

// The dead centers are the piston's two end positions, and it reaches them nowhere else.
claim piston(End.head.dead_center) == 0 and piston(End.crank.dead_center) == stroke
claim angles_at_an_end == [0, 180]

// The build works this out by trying every angle.
const angles_at_an_end: List<Angle> = every_angle.filter(crank => not (0 < piston(crank) < stroke))
