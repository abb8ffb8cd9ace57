// What a fitter would do about a pair of readings. This sees only the readings, so a bad mark
// misleads it just as it would mislead a person.
import ./angle { Angle, every_angle, shortest_turn, turned }
import ./dimensions { Dimensions }
import ./drawing { Drawing, lead_at }
import ./jobs { Job, a_pass_has_no_fault, late_and_early_point_to_a_pass }
import ./linkage { Setting, notch }
import ./verdict {
  Leads, Limits, Timing, judge, leads, reversed_means_trailing, the_rod_trades_lead,
}

// Notches by which to lengthen the rod, and degrees by which to advance the eccentric.
pub data Advice { rod: Int, eccentric: Int }

pub fn advise(job: Job, found: Leads) -> Advice {
  // Neither part is touched for the other's fault.
  claim if judge(found, job.limits()).balance == :equal { result.rod == 0 }
  claim if judge(found, job.limits()).timing == :on_time { result.eccentric == 0 }

  // Nothing is touched on an engine whose readings pass.
  claim if judge(found, job.limits()).passes { result.rod == 0 and result.eccentric == 0 }

  is_equal = judge(found, job.limits()).balance == :equal
  is_on_time = timing_to_cure(found, job.limits()) == :on_time
  Advice {
    rod: if is_equal { 0 } else { notches_to_even(found) },
    eccentric: if is_on_time { 0 } else { degrees_to_time(job, found) },
  }
}

// Readings from a mark that's a little off can both be in range, and yet average nearer to a limit
// than true leads that pass ever do. There's no fault to cure in those.
pub fn timing_to_cure(found: Leads, limits: Limits) -> Timing {
  claim if judge(found, limits).passes {
    result == :on_time
  } else {
    result == judge(found, limits).timing
  }

  verdict = judge(found, limits)
  if verdict.passes { :on_time } else { verdict.timing }
}

// From true readings, the advice for unequal openings puts the rod exactly right.
pub proof fn one_move_rights_the_rod(job: Job, setting: Setting) {
  spec found = leads(job.dimensions(), setting)
  claim if judge(found, job.limits()).balance != :equal {
    setting.rod + advise(job, found).rod == 0
  }
}

// Where the advice on true readings leaves both parts.
pub spec fn after_advice(job: Job, setting: Setting) -> Setting {
  found = leads(job.dimensions(), setting)
  is_equal = judge(found, job.limits()).balance == :equal
  Setting {
    rod: if is_equal { setting.rod } else { 0 },
    eccentric: turned(setting.eccentric, advise(job, found).eccentric),
  }
}

spec fn passes_within(job: Job, setting: Setting, rounds: Int) -> Bool {
  judge(leads(job.dimensions(), setting), job.limits()).passes
    or (rounds > 0 and passes_within(job, after_advice(job, setting), rounds - 1))
}

// Whatever the drawing and the setting, following the advice ends in a pass. Each round that turns
// the eccentric takes it nearer to the best angle, so there can't be more than there are degrees.
pub proof fn advice_ends_in_a_pass(drawing: Drawing, setting: Setting, rounds: Int) {
  require rounds
    >= (setting.eccentric - drawing.best()).abs() + (if setting.rod == 0 { 0 } else { 1 })
  claim passes_within(:mine(drawing), setting, rounds)

  spec job = Job.mine(drawing)
  spec verdict = judge(leads(drawing.dimensions, setting), drawing.limits())
  if not verdict.passes {
    a_pass_has_no_fault(job, setting)  // So one of the two parts is moved.
    the_rod_trades_lead(drawing.dimensions, setting)
    if verdict.timing != :on_time { advice_never_overshoots(drawing, setting) }
    advice_ends_in_a_pass(drawing, after_advice(job, setting), rounds - 1)
  }
}

proof fn advice_never_overshoots(drawing: Drawing, setting: Setting) {
  require judge(leads(drawing.dimensions, setting), drawing.limits()).timing != :on_time

  spec (now, best) = (setting.eccentric, drawing.best())
  spec next = after_advice(:mine(drawing), setting).eccentric
  claim now < next <= best or best <= next < now

  spec found = leads(drawing.dimensions, setting)
  spec guess = eccentric_for(drawing, found)
  late_and_early_point_to_a_pass(:mine(drawing), setting, drawing.well_set())
  reversed_means_trailing(drawing.dimensions, setting, drawing.limits())
  the_rod_trades_lead(drawing.dimensions, setting)
  prove 2 * lead_at(drawing.dimensions, now) == found.head.gap + found.crank.gap
  prove every angle: Angle { every_angle[angle] == angle }
  prove every_angle[now] == now
  prove now <= guess < best or best < guess <= now  // The guess is between the two.
  prove advise(:mine(drawing), found).eccentric == shortest_turn(guess, best)
  prove next == now + best - guess  // The turn falls short by as much as the guess is out.
}

// A notch takes its length from one lead and adds it to the other.
fn notches_to_even(found: Leads) -> Int {
  closed_by_a_notch = 2 * notch / 10
  (found.difference() + closed_by_a_notch / 2).floor_div(closed_by_a_notch)
}

fn degrees_to_time(job: Job, found: Leads) -> Int {
  if job is :mine(drawing) {
    return shortest_turn(eccentric_for(drawing, found), drawing.best())
  }

  (dimensions, limits) = (job.dimensions(), job.limits())
  advance = advance_for(dimensions, found.sum())
  is_reversed = not (found.head.is_opening and found.crank.is_opening)
  now = if is_reversed { 180.0 - advance } else { advance }
  turn = advance_for(dimensions, limits.least + limits.most) - now

  // A fault of less than half a degree still calls for a move.
  whole = turn.sign() * max(turn.abs().round(), 1.0)
  shortest_turn(0, turned(0, whole.to_int_clamped(-360, 360)))
}

// The eccentric's angle of advance that gives leads with this sum, in hundredths.
fn advance_for(dimensions: Dimensions, sum: Int) -> F64 {
  swing = F64(5 * sum + dimensions.steam_lap) / F64(dimensions.eccentric_throw)
  swing.clamp(-1.0, 1.0).asin().to_degrees()
}

// Where an eccentric that isn't on time must stand to give these readings. A drawing may pass at
// one angle only, and its gauge may read alike at several, so that working from the sine can hop
// to and fro over it for ever. Of the angles that fit, this takes the one that can't overshoot.
fn eccentric_for(drawing: Drawing, found: Leads) -> Angle {
  (dimensions, best, sum) = (drawing.dimensions, drawing.best(), found.sum())

  // Readings from bad marks may be beyond any angle's, and then the furthest is taken.
  match judge(found, drawing.limits()).timing {
    :late => every_angle.last_where(it => it < best and 2 * lead_at(dimensions, it) <= sum) else 0
    :early =>
      every_angle.first_where(it => it > best and 2 * lead_at(dimensions, it) >= sum) else 180
    :reversed =>
      every_angle.first_where(it => it >= 180 and 2 * lead_at(dimensions, it) <= sum) else 359
    :on_time => best
  }
}
