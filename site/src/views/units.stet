// How lengths and angles are written and drawn.
import ../rules/angle { shortest_turn }
import ../rules/dead_centers { graduation }
import ../rules/dimensions { Dimensions }
import ../rules/linkage { Setting, notch }
import ../rules/verdict { Limits, Reading }

// The drawings are in millimeters, and the rules are in micrometers.
pub fn mm(micrometers: Int) -> F64 { F64(micrometers) / 1000.0 }

// A reading of the piston's rule, to as many places as the rule has.
pub fn on_rule(dimensions: Dimensions, reading: Int) -> Text {
  places = if graduation(dimensions) == 100 { 1 } else { 2 }
  "{mm(reading * graduation(dimensions)).to_fixed(places)} mm"
}

// Writes a true minus sign, and `plus` before a number that's over zero.
fn signed(number: Int, digits: Str, plus: Str) -> Text {
  if number < 0 { "−{digits}" } else if number > 0 { "{plus}{digits}" } else { "{digits}" }
}

pub fn hundredths(length: Int, plus: Str = "") -> Text {
  signed(length, "{length.abs() / 100}.{(length.abs() % 100).zero_pad(2)} mm", plus)
}

// A gap that's in range still fails if its port is closing, so that's always said.
pub fn reading_text(reading: Reading) -> Text {
  if reading.is_opening { hundredths(reading.gap) } else { "{hundredths(reading.gap)}, closing" }
}

// A length without its unit.
pub fn bare(length: Int) -> Text { hundredths(length).replace(" mm", "") }

pub fn rod_length(notches: Int, plus: Str = "") -> Text {
  hundredths(notches * notch / 10, plus: plus)
}

pub fn degrees(turn: Int, plus: Str = "") -> Text { signed(turn, "{turn.abs()}°", plus) }

// How the rod and the eccentric differ from the way that they were found.
pub fn changes(found: Setting, now: Setting) -> (Text, Text) {
  turn = shortest_turn(found.eccentric, now.eccentric)
  (rod_length(now.rod - found.rod, plus: "+"), degrees(turn, plus: "+"))
}

pub fn limits_text(limits: Limits) -> Text {
  "from {bare(limits.least)} to {hundredths(limits.most)}"
}

expect hundredths(-6) == "−0.06 mm" and hundredths(124) == "1.24 mm"
expect rod_length(16, plus: "+") == "+0.80 mm" and degrees(0, plus: "+") == "0°"
