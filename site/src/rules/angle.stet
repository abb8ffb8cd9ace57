// Angles are whole degrees, so that no amount of turning can build up an error.

pub type Angle = Int where 0 <= it < 360

pub const every_angle: List<Angle> = List.filled_by(360, degrees => degrees)

// What `sine` and `cosine` give in place of 1.
pub const unit = 1_000_000

type Ratio = Int where -unit <= it <= unit

// The second half of a turn mirrors the first, so only the first is kept.
const sines: List<Ratio> = List.filled_by(180, degrees => {
  (F64(degrees).to_radians().sin() * F64(unit)).round().to_int_clamped(-unit, unit)
})

pub fn turned(angle: Angle, degrees: Int) -> Angle {
  claim (result - angle - degrees) % 360 == 0

  (angle + degrees.floor_mod(360)) % 360
}

// The turn that takes `from` to `to` by the shorter way round. Forward is positive.
pub fn shortest_turn(from: Angle, to: Angle) -> Int {
  claim -180 < result <= 180
  claim turned(from, result) == to

  forward = (to - from).floor_mod(360)
  if forward > 180 { forward - 360 } else { forward }
}

pub fn sine(angle: Angle) -> Ratio {
  if angle < 180 { sines[angle] } else { -sines[angle - 180] }
}

pub fn cosine(angle: Angle) -> Ratio { sine(turned(angle, 90)) }

// The table is right. Its points start at (1, 0), stay on the circle, and go once round it by equal
// steps. The build works this out by trying every angle.
claim cosine(0) == unit and sine(0) == 0
claim angles_out_of_step == []

const angles_out_of_step: List<Angle> = every_angle.filter(angle => not is_in_step(angle))

// A degree's sine is 0.017452406, so that's the area spanned by two radii that are a degree apart.
// The margins are for rounding each coordinate to a whole unit.
fn is_in_step(angle: Angle) -> Bool {
  (x, y) = (cosine(angle), sine(angle))
  (next_x, next_y) = (cosine(turned(angle, 1)), sine(turned(angle, 1)))
  (x * x + y * y - unit * unit).abs() <= 2 * unit
    and (x * next_y - y * next_x - 17_452_406_000).abs() <= 2 * unit
    and x * next_x + y * next_y > 0
}

pub proof fn turns_add_up(angle: Angle, first: i32, second: i32, whole_turns: i32) {
  claim turned(angle, 360 * Int(whole_turns)) == angle
  claim turned(turned(angle, first), second) == turned(angle, Int(first) + second)
}

pub proof fn is_on_the_circle(angle: Angle) {
  spec (x, y) = (cosine(angle), sine(angle))
  claim (x * x + y * y - unit * unit).abs() <= 2 * unit
}

pub proof fn mirrors(angle: Angle) {
  require angle > 0
  claim cosine(360 - angle) == cosine(angle) and sine(360 - angle) == -sine(angle)
}

pub proof fn cosine_falls(from: Angle, to: Angle) {
  require from <= to <= 180
  claim cosine(from) >= cosine(to)

  if from < to {
    cosine_falls(from, to - 1)
    prove cosine(to - 1) >= cosine(to)
  }
}

expect turned(350, 20) == 10 and turned(10, -20) == 350 and turned(7, -720) == 7
expect shortest_turn(350, 10) == 20 and shortest_turn(10, 350) == -20
expect sine(30) == 500_000 and sine(270) == -unit and cosine(180) == -unit
