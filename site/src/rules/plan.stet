// What the notebook's readings call for, for the rod and for the eccentric.
import ./advice { advise, after_advice, one_move_rights_the_rod, timing_to_cure }
import ./angle { Angle, turned }
import ./bench { Bench }
import ./jobs { Job, a_pass_has_no_fault }
import ./linkage { Setting }
import ./notebook {
  Pair, WorkingPairs, has_only_moved, true_pair, unmoved_parts_are_read_alike, working_pairs,
}
import ./verdict {
  Timing, balance_ignores_the_eccentric, judge, leads, the_rod_trades_lead, timing_ignores_the_rod,
}

// All that the notebook says of each part. The target is none for one that can stay where it is
// now.
pub data RodPlan { apart: Int, is_equal: Bool, target: Int? }
pub data EccentricPlan { average: Int, timing: Timing, target: Angle? }
pub data Plan { rod: RodPlan, eccentric: EccentricPlan }

pub fn plan_for(bench: Bench) -> Plan? {
  claim (result is none) == (working_pairs(bench) is none)
  claim if result is some(plan) and working_pairs(bench) is some(WorkingPairs { rod, eccentric }) {
    plan.rod.apart == (rod.leads.head.gap - rod.leads.crank.gap).abs()
      and plan.eccentric.average == (eccentric.leads.head.gap + eccentric.leads.crank.gap) / 2
  }

  // With both ends scribed, a part is left alone only if it's right as the engine is now set,
  // however old the readings are.
  spec now = judge(leads(bench.dimensions(), bench.setting), bench.engine.job.limits())
  claim if bench.is_scribed() and result is some(plan) {
    (plan.rod.target is not none or now.balance == :equal)
      and (plan.eccentric.target is not none or now.timing == :on_time)
  }

  // If they've both been measured as it's now set, the plan is the advice on the true leads.
  spec advised = after_advice(bench.engine.job, bench.setting)
  claim if bench.is_scribed() and bench.measured_leads() is not none {
    result is some(plan)
      and (plan.rod.target else bench.setting.rod) == advised.rod
      and (plan.eccentric.target else bench.setting.eccentric) == advised.eccentric
  }

  working = try working_pairs(bench)
  job = bench.engine.job
  proof one_move_rights_the_rod(job, working.rod.setting)

  // The two parts may be advised from different settings.
  proof only_right_parts_stay(job, working.rod.setting, bench.setting)
  proof only_right_parts_stay(job, working.eccentric.setting, bench.setting)
  Plan {
    rod: rod_plan(job, working.rod, bench.setting.rod),
    eccentric: eccentric_plan(job, working.eccentric, bench.setting.eccentric),
  }
}

// A part that was right when it was measured may have been moved since, and is then sent back.
fn rod_plan(job: Job, pair: Pair, now: Int) -> RodPlan {
  is_equal = judge(pair.leads, job.limits()).balance == :equal
  target = pair.setting.rod + advise(job, pair.leads).rod
  RodPlan {
    apart: pair.leads.difference().abs(),
    is_equal,
    target: if is_equal and now == target { none } else { target },
  }
}

fn eccentric_plan(job: Job, pair: Pair, now: Angle) -> EccentricPlan {
  timing = timing_to_cure(pair.leads, job.limits())
  target = turned(pair.setting.eccentric, advise(job, pair.leads).eccentric)
  EccentricPlan {
    average: pair.leads.average(),
    timing,
    target: if timing == :on_time and now == target { none } else { target },
  }
}

// The rest of this file is proofs.

proof fn only_right_parts_stay(job: Job, measured: Setting, now: Setting) {
  spec (pair, verdict) =
    (true_pair(job, measured), judge(leads(job.dimensions(), now), job.limits()))
  claim if rod_plan(job, pair, now.rod).target is none { verdict.balance == :equal }
  claim if eccentric_plan(job, pair, now.eccentric).target is none { verdict.timing == :on_time }

  a_pass_has_no_fault(job, measured)
  balance_ignores_the_eccentric(job.dimensions(), measured, now.eccentric, job.limits())
  timing_ignores_the_rod(job.dimensions(), measured, now.rod, job.limits())
}

// True readings say the same of a part, wherever the other part was when they were taken.
proof fn rod_plans_agree(job: Job, one: Setting, other: Setting, now: Int) {
  require one.rod == other.rod
  claim rod_plan(job, true_pair(job, one), now) == rod_plan(job, true_pair(job, other), now)

  // At both settings, the leads differ by just what the rod makes them.
  the_rod_trades_lead(job.dimensions(), one)
  the_rod_trades_lead(job.dimensions(), other)
}

proof fn eccentric_plans_agree(job: Job, one: Setting, other: Setting, now: Angle) {
  require one.eccentric == other.eccentric
  claim eccentric_plan(job, true_pair(job, one), now)
    == eccentric_plan(job, true_pair(job, other), now)

  the_rod_trades_lead(job.dimensions(), one)
  the_rod_trades_lead(job.dimensions(), other)
  a_pass_has_no_fault(job, one)
  a_pass_has_no_fault(job, other)
  timing_ignores_the_rod(job.dimensions(), one, other.rod, job.limits())
}

// With both ends scribed, moving one part without measuring never changes what's said of the other.
pub proof fn each_part_is_advised_apart(was: Bench, now: Bench) {
  require was.is_scribed() and has_only_moved(was, now)

  claim if now.setting.rod == was.setting.rod { plan_for(now)?.rod == plan_for(was)?.rod }
  claim if now.setting.eccentric == was.setting.eccentric {
    plan_for(now)?.eccentric == plan_for(was)?.eccentric
  }

  unmoved_parts_are_read_alike(was, now)
  if working_pairs(was) is some(before) and working_pairs(now) is some(after) {
    spec job = was.engine.job
    if now.setting.rod == was.setting.rod {
      rod_plans_agree(job, before.rod.setting, after.rod.setting, now.setting.rod)
    }

    if now.setting.eccentric == was.setting.eccentric {
      eccentric_plans_agree(
        job, before.eccentric.setting, after.eccentric.setting, now.setting.eccentric,
      )
    }
  }
}
