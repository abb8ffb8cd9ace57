// All that a run on air finds out about a setting.
import ./air { Run, run_on_air, supply }
import ./angle { Angle }
import ./linkage { End, Setting }
import ./ports { flow, steam_gap }
import ./verdict { Leads, Limits, Verdict, judge, leads }

// An end that does this much of the work, in percent, can be heard to.
const limping_share = 54

pub type Cause = rod | timing
pub type Beat = even | limp(strong: End, cause: Cause) | backward | stalled

pub type Debrief {
  pub readonly setting: Setting,
  pub readonly limits: Limits,
  pub readonly leads: Leads,
  pub readonly verdict: Verdict,
  pub readonly run: Run,
}
  // The verdict comes from the true dead centers, wherever the marks on the flywheel were put.
  claim @leads == leads(@setting) and @verdict == judge(@leads, @limits)

pub fn Debrief.new(setting: Setting, limits: Limits) -> Debrief {
  claim result.setting == setting and result.limits == limits

  // No engine passes with either port really outside the limits by more than the gauge can see.
  claim if result.verdict.passes {
    every end: End {
      10 * limits.least - 5 <= steam_gap(setting, end.dead_center, end) < 10 * limits.most + 5
    }
  }

  found = leads(setting)
  Debrief { setting, limits, leads: found, verdict: judge(found, limits), run: run_on_air(setting) }
}

pub fn Debrief.beat(self) -> Beat {
  if @run.gait == :stalled { return :stalled }
  if @run.gait == :backward { return :backward }
  strong = End.all.first_where(end => @run.share(end) >= limping_share) else return :even
  :limp(strong, if @verdict.balance == :wider_at(strong) { :rod } else { :timing })
}

// How hard an end puffs, from 0 to 1, if its port opens to the exhaust between these two angles.
pub fn Debrief.puff(self, end: End, from: Angle, to: Angle) -> F64? {
  if flow(@setting, from, end) == :exhaust or flow(@setting, to, end) != :exhaust { return none }
  (2.0 * (@run.last_turn[from].pressure(end) - 1.0) / (supply - 1.0)).clamp(0.0, 1.0)
}
