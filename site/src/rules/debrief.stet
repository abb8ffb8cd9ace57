// All that a run on air finds out about a setting.
import ./air { Run, run_on_air, supply }
import ./angle { Angle, shortest_turn }
import ./jobs { Job }
import ./linkage { End, Setting }
import ./ports { flow, steam_gap }
import ./verdict { Leads, Verdict, judge, leads }

// An end that does this much of the work, in percent, can be heard to.
const limping_share = 54

pub type Parts = rod | timing | both

// What a limp is put down to.
pub type Cause =
  // It goes when these parts are put right. With both, the rod alone wouldn't do.
  | wholly(Parts)
  // The strong end would do less with any one of these put right, but the limp may stay.
  | partly(Parts)
  | unexplained

pub fn Cause.has_rod(self) -> Bool { self is :wholly(:rod | :both) | :partly(:rod | :both) }

// An engine has a beat whichever way it runs.
pub type Beat = even | limp(strong: End, cause: Cause) | stalled

// How an engine runs at the best setting on its card.
pub type AtBest = even | uneven

pub type Debrief {
  pub readonly job: Job,
  pub readonly setting: Setting,
  pub readonly leads: Leads,
  pub readonly verdict: Verdict,
  pub readonly run: Run,
  pub readonly beat: Beat,
  // This is tried only on an engine from a drawing, if the two parts don't account for its run.
  pub readonly at_best: AtBest?,
}
  // The verdict comes from the true dead centers, wherever the marks on the flywheel were put.
  claim @leads == leads(@job.dimensions(), @setting) and @verdict == judge(@leads, @job.limits())

pub fn Debrief.new(job: Job, setting: Setting) -> Debrief {
  claim result.job == job and result.setting == setting

  // No engine passes with either port really outside the limits by more than the gauge can see.
  claim if result.verdict.passes {
    every end: End {
      10 * job.limits().least - 5
        <= steam_gap(job.dimensions(), setting, end.dead_center, end)
        < 10 * job.limits().most + 5
    }
  }

  // Whenever the engine keeps going, an end that does too much of the work is named in a limp.
  claim (result.beat == :stalled) == (result.run.gait == :stalled)
  claim if result.run.gait != :stalled {
    (result.beat is :limp(_, _)) == any end: End { result.run.share(end) >= limping_share }
  }

  claim if result.beat is :limp(strong, _) { result.run.share(strong) >= limping_share }

  found = leads(job.dimensions(), setting)
  verdict = judge(found, job.limits())
  run = run_on_air(job.dimensions(), setting)
  beat = beat_of(run, job, setting, verdict)
  is_in_doubt = beat is :limp(_, :partly(_) | :unexplained) or (beat == :stalled and verdict.passes)
  at_best: AtBest? = if job is :mine(_) and is_in_doubt { try_the_best(job) } else { none }
  Debrief { job, setting, leads: found, verdict, run, beat, at_best }
}

fn try_the_best(job: Job) -> AtBest {
  if is_even(run_on_air(job.dimensions(), job.well_set())) { :even } else { :uneven }
}

fn strong_end(run: Run) -> End? { End.all.first_where(end => run.share(end) >= limping_share) }

fn is_even(run: Run) -> Bool { run.gait != :stalled and strong_end(run) is none }

// Whether this end does less of the work after a change. An engine that stalls has no shares.
fn is_eased(strong: End, before: Run, after: Run) -> Bool {
  after.gait != :stalled and after.share(strong) < before.share(strong)
}

fn beat_of(run: Run, job: Job, setting: Setting, verdict: Verdict) -> Beat {
  if run.gait == :stalled { return :stalled }
  strong = strong_end(run) else return :even
  cause = if job is :mine(_) {
    cause_on_own_engine(run, strong, job, setting, verdict)
  } else {
    cause_on_stock_engine(run, strong, job, setting, verdict)
  }

  :limp(strong, cause)
}

// On the five, a limp is from the rod if the openings favor the strong end, and otherwise from late
// timing. That makes a limp of its own, so the rod is blamed alone only if a second run clears it.
fn cause_on_stock_engine(
  run: Run,
  strong: End,
  job: Job,
  setting: Setting,
  verdict: Verdict,
) -> Cause {
  right_rod = run_on_air(job.dimensions(), Setting { ..setting, rod: 0 })
  if verdict.balance == :wider_at(strong) {
    return :wholly(if is_even(right_rod) { :rod } else { :both })
  }

  // A rod that's near enough to pass can still add to it.
  if is_eased(strong, run, right_rod) { :partly(:both) } else { :wholly(:timing) }
}

// With other proportions, the end with more lead may do less of the work, and a good setting may
// limp. So a part is blamed only if it's wrong, and a run with it put right is better.
fn cause_on_own_engine(
  run: Run,
  strong: End,
  job: Job,
  setting: Setting,
  verdict: Verdict,
) -> Cause {
  (dimensions, well_set) = (job.dimensions(), job.well_set())
  is_rod_out = verdict.balance != :equal
  right_rod = run_on_air(dimensions, Setting { ..setting, rod: 0 })
  if is_rod_out and is_even(right_rod) { return :wholly(:rod) }
  rod_has_part = is_eased(strong, run, right_rod)
  if verdict.timing == :on_time { return partial_cause(rod_has_part, false) }

  right_timing = run_on_air(dimensions, Setting { ..setting, eccentric: well_set.eccentric })
  if is_even(right_timing) and not rod_has_part { return :wholly(:timing) }
  if is_rod_out and is_even(run_on_air(dimensions, well_set)) { return :wholly(:both) }
  partial_cause(rod_has_part, is_eased(strong, run, right_timing))
}

table partial_cause(rod_has_part: Bool, timing_has_part: Bool) -> Cause {
  true  | true  => :partly(:both)
  true  | false => :partly(:rod)
  false | true  => :partly(:timing)
  false | false => :unexplained
}

// These say nothing of a run that panics. Tests find none that does, at every setting of the five
// and at a sample of settings on generated drawings.
pub proof fn a_limp_is_blamed_fairly(job: Job, setting: Setting) {
  // A limp that's put down to the rod goes when the rod is put right. If the timing is said to
  // share the blame, then that wouldn't give an even beat.
  claim if Debrief(job, setting) returns found {
    if Debrief(job, Setting { ..setting, rod: 0 }) returns righted {
      (if found.beat is :limp(_, :wholly(:rod)) { righted.beat == :even })
        and (if found.beat is :limp(_, :wholly(:both)) { righted.beat != :even })
    }
  }

  // On the five engines a limp always has a cause. The rod is blamed if the finding about the
  // openings favors the strong end, and otherwise only with the timing, for adding to the limp.
  claim if Debrief(job, setting) returns found {
    if job is not :mine(_) and found.beat is :limp(strong, cause) {
      if found.verdict.balance == :wider_at(strong) {
        cause is :wholly(:rod | :both)
      } else {
        cause is :wholly(:timing) | :partly(:both)
      }
    }
  }

  // A rod that's only said to have a part does add to the limp.
  claim if Debrief(job, setting) returns found {
    if Debrief(job, Setting { ..setting, rod: 0 }) returns righted {
      if found.beat is :limp(strong, :partly(:rod | :both)) {
        righted.beat != :stalled and righted.run.share(strong) < found.run.share(strong)
      }
    }
  }
}

// On any engine, the rod is named if the strong end would do less of the work with it put right.
pub proof fn a_rod_that_worsens_a_limp_is_named(job: Job, setting: Setting) {
  claim if Debrief(job, setting) returns found {
    if Debrief(job, Setting { ..setting, rod: 0 }) returns righted {
      if found.beat is :limp(strong, cause) and righted.beat != :stalled {
        if righted.run.share(strong) < found.run.share(strong) { cause.has_rod() }
      }
    }
  }
}

// On an engine from a drawing, no part is blamed for a limp unless it's found to be wrong.
pub proof fn a_limp_is_blamed_only_on_faults(job: Job, setting: Setting) {
  require job is :mine(_)

  claim if Debrief(job, setting) returns found {
    if found.beat is :limp(_, cause) {
      (if cause.has_rod() { found.verdict.balance != :equal })
        and (if cause is :wholly(:timing | :both) | :partly(:timing | :both) {
          found.verdict.timing != :on_time
        })
        and (if found.verdict.passes { cause == :unexplained })
    }
  }
}

// An engine that passes and doesn't run evenly is always told how its best setting runs, and what's
// said of that setting is what a run there would show.
pub proof fn the_best_is_told_truly(job: Job, setting: Setting) {
  require job is :mine(_)

  claim if Debrief(job, setting) returns found {
    if found.verdict.passes { (found.at_best is none) == (found.beat == :even) }
  }

  claim if Debrief(job, setting) returns found {
    if Debrief(job, job.well_set()) returns best {
      if found.at_best is some(said) { (said == :even) == (best.beat == :even) }
    }
  }
}

// The shorter turn that takes the eccentric to where a well-set valve has it.
pub fn Debrief.turn_to_best(self) -> Int {
  shortest_turn(@setting.eccentric, @job.well_set().eccentric)
}

// How hard an end puffs, from 0 to 1, if its port opens to the exhaust between these two angles.
pub fn Debrief.puff(self, end: End, from: Angle, to: Angle) -> F64? {
  if flow(@job.dimensions(), @setting, from, end) == :exhaust
      or flow(@job.dimensions(), @setting, to, end) != :exhaust {
    return none
  }

  (2.0 * (@run.last_turn[from].pressure(end) - 1.0) / (supply - 1.0)).clamp(0.0, 1.0)
}
