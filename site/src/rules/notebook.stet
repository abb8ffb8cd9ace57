// Sorts a bench's readings into lines, one for each setting that was measured, and says what
// they call for.
import ./advice { advise, after_advice, one_move_rights_the_rod, timing_to_cure }
import ./angle { Angle, turned }
import ./bench { Bench }
import ./jobs { Job, a_pass_has_no_fault }
import ./linkage { End, Setting }
import ./verdict {
  Leads, Reading, Timing, balance_ignores_the_eccentric, gauge, judge, leads, timing_ignores_the_rod,
}

pub data Line { setting: Setting, head: Reading? = none, crank: Reading? = none }

pub fn Line.leads(self) -> Leads? { Leads { head: try @head, crank: try @crank } }

// Whether a reading is blank, or is what the gauge reads at this end's mark with this setting.
spec fn is_true_to(bench: Bench, setting: Setting, end: End, reading: Reading?) -> Bool {
  reading is none
    or (bench.mark(end) is some(mark)
      and reading == gauge(bench.dimensions(), setting, mark.crank, end))
}

spec fn is_true_line(bench: Bench, line: Line) -> Bool {
  is_true_to(bench, line.setting, :head, line.head)
    and is_true_to(bench, line.setting, :crank, line.crank)
}

// Readings from a mark that has since been moved are left out.
pub fn lines(bench: Bench) -> List<Line> {
  claim every line in result { is_true_line(bench, line) }

  var found = Map<Setting, Line>()
  for note in bench.notes {
    invariant every setting, line in found { line.setting == setting and is_true_line(bench, line) }

    if bench.mark(note.end)?.crank != note.crank { continue }
    edit line = found.get_or_insert(note.setting, Line { setting: note.setting })
    if note.end == :head { line.head = note.reading } else { line.crank = note.reading }
  }

  found.values()
}

// The readings to work from. Those for the present setting are best, but while it's being changed,
// the last pair still says where it's going.
pub fn working_pair(bench: Bench) -> (Setting, Leads)? {
  claim if result is some((setting, pair)) {
    is_true_line(bench, Line { setting, head: pair.head, crank: pair.crank })
  }

  claim if bench.measured_leads() is some(pair) { result == some((bench.setting, pair)) }

  if bench.measured_leads() is some(pair) { return (bench.setting, pair) }
  line = try lines(bench).last_where(line => line.leads() is not none)
  (line.setting, try line.leads())
}

// All that the notebook says of each part. The target is none for one that can stay where it is now.
pub data RodPlan { apart: Int, is_equal: Bool, target: Int? }
pub data EccentricPlan { average: Int, timing: Timing, target: Angle? }
pub data Plan { rod: RodPlan, eccentric: EccentricPlan }

pub fn plan_for(bench: Bench) -> Plan? {
  claim (result is none) == (working_pair(bench) is none)
  claim if result is some(plan) and working_pair(bench) is some((_, pair)) {
    plan.rod.apart == (pair.head.gap - pair.crank.gap).abs()
      and plan.eccentric.average == (pair.head.gap + pair.crank.gap) / 2
  }

  // With both ends scribed, a part is left alone only if it's right as the engine is now set,
  // however old the readings are.
  spec now = judge(leads(bench.dimensions(), bench.setting), bench.engine.job.limits())
  claim if is_scribed(bench) and result is some(plan) {
    (plan.rod.target is not none or now.balance == :equal)
      and (plan.eccentric.target is not none or now.timing == :on_time)
  }

  // If they've both been measured as it's now set, the plan is the advice on the true leads.
  spec advised = after_advice(bench.engine.job, bench.setting)
  claim if is_scribed(bench) and bench.measured_leads() is not none {
    result is some(plan)
      and (plan.rod.target else bench.setting.rod) == advised.rod
      and (plan.eccentric.target else bench.setting.eccentric) == advised.eccentric
  }

  (measured, pair) = try working_pair(bench)
  (job, limits) = (bench.engine.job, bench.engine.job.limits())
  proof one_move_rights_the_rod(job, measured)
  proof a_pass_has_no_fault(job, measured)
  proof balance_ignores_the_eccentric(bench.dimensions(), measured, bench.setting.eccentric, limits)
  proof timing_ignores_the_rod(bench.dimensions(), measured, bench.setting.rod, limits)
  Plan {
    rod: rod_plan(job, measured, pair, bench.setting.rod),
    eccentric: eccentric_plan(job, measured, pair, bench.setting.eccentric),
  }
}

fn is_scribed(bench: Bench) -> Bool {
  bench.mark(:head)?.method == :scribed and bench.mark(:crank)?.method == :scribed
}

// A part that was right when it was measured may have been moved since, and is then sent back.
fn rod_plan(job: Job, measured: Setting, pair: Leads, now: Int) -> RodPlan {
  is_equal = judge(pair, job.limits()).balance == :equal
  target = measured.rod + advise(job, pair).rod
  RodPlan {
    apart: (pair.head.gap - pair.crank.gap).abs(),
    is_equal,
    target: if is_equal and now == target { none } else { target },
  }
}

fn eccentric_plan(job: Job, measured: Setting, pair: Leads, now: Angle) -> EccentricPlan {
  timing = timing_to_cure(pair, job.limits())
  target = turned(measured.eccentric, advise(job, pair).eccentric)
  EccentricPlan {
    average: (pair.head.gap + pair.crank.gap) / 2,
    timing,
    target: if timing == :on_time and now == target { none } else { target },
  }
}

// With both ends scribed, moving one part without measuring never changes what's said of the other.
pub proof fn each_part_is_advised_apart(was: Bench, now: Bench) {
  require is_scribed(was) and now.mark(:head) == was.mark(:head) and now.mark(:crank) == was.mark(:crank)
  require now.engine == was.engine and now.notes == was.notes

  claim if now.setting.rod == was.setting.rod { plan_for(now)?.rod == plan_for(was)?.rod }
  claim if now.setting.eccentric == was.setting.eccentric {
    plan_for(now)?.eccentric == plan_for(was)?.eccentric
  }
}
