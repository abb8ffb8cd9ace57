// Where the piston and the valve are, given the crank's angle. Nothing else in the program stores
// either position, so they can't disagree with the linkage.
//
// The cylinder is on the left of the shaft. An angle of 0 points at it, and forward is clockwise.
// Lengths are in micrometers.
import ./angle { Angle, cosine, every_angle, sine, turned, unit }

pub const crank_throw = 20_000
pub const connecting_rod = 80_000
pub const stroke = 2 * crank_throw

pub const eccentric_throw = 5_000
pub const eccentric_rod = 92_000

// How far above the shaft the valve rod slides.
pub const valve_rod_height = 29_000

// How far from the shaft the valve rod's joint is when a rod of the drawn length centers the valve.
pub const joint_at_center = 87_200

// The valve rod is adjusted in notches of 0.05 mm, and has thread for 30 of them each way.
pub const notch = 50
pub const most_notches = 30
pub type Notches = Int where -most_notches <= it <= most_notches

// The two things that can be adjusted: how much longer the valve rod is than its drawn length, and
// how far ahead of the crank the eccentric stands.
pub data Setting { rod: Notches, eccentric: Angle }

// The head end is the end of the cylinder that's further from the shaft.
pub table End | dead_center: Angle | label: Str  | title: Str {
  head        | 0                  | "head end"  | "Head end"
  crank       | 180                | "crank end" | "Crank end"
}

pub fn End.other(self) -> End {
  if self == :head { :crank } else { :head }
}

// A point that goes round the shaft, measured toward the cylinder and upward.
pub data Pin { along: Int, up: Int }

fn pin(throw: Int, angle: Angle) -> Pin {
  Pin { along: throw * cosine(angle) / unit, up: throw * sine(angle) / unit }
}

pub fn crank_pin(crank: Angle) -> Pin { pin(crank_throw, crank) }

pub fn eccentric_center(eccentric: Angle, crank: Angle) -> Pin {
  pin(eccentric_throw, turned(crank, eccentric))
}

// Whether a rod of this length, to within a micrometer, joins the pin to a point on the cylinder's
// side of it.
spec fn spans(length: Int, from: Pin, along: Int, up: Int) -> Bool {
  (run, rise) = (along - from.along, up - from.up)
  run >= 0 and run * run + rise * rise <= length * length < (run + 1) * (run + 1) + rise * rise
}

// How far from the shaft a rod's far end is, when that end slides along a level guide.
fn slider(from: Pin, length: Int, height: Int) -> Int {
  rise = height - from.up
  from.along + (length * length - rise * rise).isqrt()
}

// How far the piston is from the head end of its stroke.
pub fn piston(crank: Angle) -> Int {
  claim spans(connecting_rod, crank_pin(crank), crank_throw + connecting_rod - result, 0)

  crank_throw + connecting_rod - slider(crank_pin(crank), connecting_rod, 0)
}

// How far from the shaft the joint between the eccentric rod and the valve rod is.
pub fn joint(eccentric: Angle, crank: Angle) -> Int {
  claim spans(eccentric_rod, eccentric_center(eccentric, crank), result, valve_rod_height)

  slider(eccentric_center(eccentric, crank), eccentric_rod, valve_rod_height)
}

// How far the valve is from the middle of its ports, toward the crank end. A longer rod pushes it
// the other way.
pub fn valve(setting: Setting, crank: Angle) -> Int {
  joint_at_center - joint(setting.eccentric, crank) - setting.rod * notch
}

pub proof fn whole_turns_return_both(setting: Setting, crank: Angle, whole_turns: i32) {
  claim piston(turned(crank, 360 * Int(whole_turns))) == piston(crank)
  claim valve(setting, turned(crank, 360 * Int(whole_turns))) == valve(setting, crank)
}

// The dead centers are the piston's two end positions, and it reaches them nowhere else.
claim piston(End.head.dead_center) == 0 and piston(End.crank.dead_center) == stroke
claim angles_at_an_end == [0, 180]

// The build works this out by trying every angle.
const angles_at_an_end: List<Angle> = every_angle.filter(crank => not (0 < piston(crank) < stroke))
