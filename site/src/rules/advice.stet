// What a fitter would do about a pair of readings. This sees only the readings, so a bad mark
// misleads it just as it would mislead a person.
import ./angle { shortest_turn, turned }
import ./linkage { eccentric_throw, notch }
import ./ports { steam_lap }
import ./verdict { Leads, Limits, judge }

// Notches by which to lengthen the rod, and degrees by which to advance the eccentric.
pub data Advice { rod: Int, eccentric: Int }

pub fn advise(found: Leads, limits: Limits) -> Advice {
  // Neither part is touched for the other's fault.
  claim if judge(found, limits).balance == :equal { result.rod == 0 }
  claim if judge(found, limits).timing == :on_time { result.eccentric == 0 }

  verdict = judge(found, limits)
  Advice {
    rod: if verdict.balance == :equal { 0 } else { notches_to_even(found) },
    eccentric: if verdict.timing == :on_time { 0 } else { degrees_to_time(found, limits) },
  }
}

// A notch takes its length from one lead and adds it to the other.
fn notches_to_even(found: Leads) -> Int {
  closed_by_a_notch = 2 * notch / 10
  (found.head.gap - found.crank.gap + closed_by_a_notch / 2).floor_div(closed_by_a_notch)
}

fn degrees_to_time(found: Leads, limits: Limits) -> Int {
  advance = advance_for(found.head.gap + found.crank.gap)
  is_reversed = not (found.head.is_opening and found.crank.is_opening)
  now = if is_reversed { 180.0 - advance } else { advance }
  turn = advance_for(limits.least + limits.most) - now

  // A fault of less than half a degree still calls for a move.
  whole = turn.sign() * max(turn.abs().round(), 1.0)
  shortest_turn(0, turned(0, whole.to_int_clamped(-360, 360)))
}

// The eccentric's angle of advance that gives leads with this sum, in hundredths.
fn advance_for(sum: Int) -> F64 {
  swing = F64(5 * sum + steam_lap) / F64(eccentric_throw)
  swing.clamp(-1.0, 1.0).asin().to_degrees()
}
