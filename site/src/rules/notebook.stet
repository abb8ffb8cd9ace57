// Sorts a bench's readings into lines, one for each setting that was measured, and says what
// they call for.
import ./advice { advise, after_advice, one_move_rights_the_rod, timing_to_cure }
import ./angle { Angle, turned }
import ./bench { Bench, Note }
import ./jobs { Job, a_pass_has_no_fault }
import ./linkage { End, Setting }
import ./verdict {
  Leads, Reading, Timing, balance_ignores_the_eccentric, gauge, judge, leads, the_rod_trades_lead,
  timing_ignores_the_rod,
}

pub data Line { setting: Setting, head: Reading? = none, crank: Reading? = none }

pub fn Line.leads(self) -> Leads? { Leads { head: try @head, crank: try @crank } }

// Whether a reading is blank, or is what the gauge reads at this end's mark with this setting.
spec fn is_true_to(bench: Bench, setting: Setting, end: End, reading: Reading?) -> Bool {
  reading is none
    or (bench.mark(end) is some(mark)
      and reading == gauge(bench.dimensions(), setting, mark.crank, end))
}

spec fn is_true_line(bench: Bench, line: Line) -> Bool {
  is_true_to(bench, line.setting, :head, line.head)
    and is_true_to(bench, line.setting, :crank, line.crank)
}

// Readings from a mark that has since been moved are left out.
pub fn lines(bench: Bench) -> List<Line> {
  claim every line in result { is_true_line(bench, line) }

  var found = Map<Setting, Line>()
  for note in bench.notes {
    invariant every setting, line in found { line.setting == setting and is_true_line(bench, line) }

    if bench.mark(note.end)?.crank != note.crank { continue }
    edit line = found.get_or_insert(note.setting, Line { setting: note.setting })
    if note.end == :head { line.head = note.reading } else { line.crank = note.reading }
  }

  found.values()
}

// Both ends' readings at one setting.
pub data Pair { setting: Setting, leads: Leads }

spec fn is_true_pair(bench: Bench, pair: Pair) -> Bool {
  is_true_line(bench, Line {
    setting: pair.setting,
    head: pair.leads.head,
    crank: pair.leads.crank,
  })
}

spec fn true_pair(job: Job, setting: Setting) -> Pair {
  Pair { setting, leads: leads(job.dimensions(), setting) }
}

// The pairs that were taken at these two marks. Each is listed whenever one of its ends was
// measured.
fn pairs(notes: [Note], head: Angle, crank: Angle) -> List<Pair> {
  claim every pair in result {
    notes.has(Note { setting: pair.setting, crank: head, end: :head, reading: pair.leads.head })
      and notes.has(Note { setting: pair.setting, crank, end: :crank, reading: pair.leads.crank })
  }

  readings = Map.of(notes, note => ((note.setting, note.end, note.crank), note.reading))
  notes.filter_map(note => {
    if note.crank != (if note.end == :head { head } else { crank }) { return none }
    Pair {
      setting: note.setting,
      leads: Leads {
        head: try readings.get((note.setting, :head, head)),
        crank: try readings.get((note.setting, :crank, crank)),
      },
    }
  })
}

// The readings to work from, for the rod and for the eccentric. Those for the present setting are
// best, and then any with that part where it is now. While a part is being moved, the pair that was
// measured last still says where it's going.
pub fn working_pairs(bench: Bench) -> (Pair, Pair)? {
  claim if result is some((rod, eccentric)) {
    is_true_pair(bench, rod) and is_true_pair(bench, eccentric)
  }

  claim if bench.measured_leads() is some(found) {
    result is some((rod, eccentric))
      and rod == eccentric
      and rod == Pair { setting: bench.setting, leads: found }
  }

  claim if is_scribed(bench) and result is some((rod, eccentric)) {
    rod == true_pair(bench.engine.job, rod.setting)
      and eccentric == true_pair(bench.engine.job, eccentric.setting)
  }

  now = bench.setting
  if bench.measured_leads() is some(found) {
    return (Pair { setting: now, leads: found }, Pair { setting: now, leads: found })
  }

  taken = pairs(bench.notes, try bench.mark(:head)?.crank, try bench.mark(:crank)?.crank)
  last = try taken.last()

  // At a mark that's a little off, the eccentric changes the difference between the leads too.
  is_exact = is_scribed(bench)
  for_rod = taken.last_where(it => {
    it.setting.rod == now.rod and (is_exact or it.setting.eccentric == last.setting.eccentric)
  })

  (for_rod else last, taken.last_where(it => it.setting.eccentric == now.eccentric) else last)
}

// All that the notebook says of each part. The target is none for one that can stay where it is
// now.
pub data RodPlan { apart: Int, is_equal: Bool, target: Int? }
pub data EccentricPlan { average: Int, timing: Timing, target: Angle? }
pub data Plan { rod: RodPlan, eccentric: EccentricPlan }

pub fn plan_for(bench: Bench) -> Plan? {
  claim (result is none) == (working_pairs(bench) is none)
  claim if result is some(plan) and working_pairs(bench) is some((rod, eccentric)) {
    plan.rod.apart == (rod.leads.head.gap - rod.leads.crank.gap).abs()
      and plan.eccentric.average == (eccentric.leads.head.gap + eccentric.leads.crank.gap) / 2
  }

  // With both ends scribed, a part is left alone only if it's right as the engine is now set,
  // however old the readings are.
  spec now = judge(leads(bench.dimensions(), bench.setting), bench.engine.job.limits())
  claim if is_scribed(bench) and result is some(plan) {
    (plan.rod.target is not none or now.balance == :equal)
      and (plan.eccentric.target is not none or now.timing == :on_time)
  }

  // If they've both been measured as it's now set, the plan is the advice on the true leads.
  spec advised = after_advice(bench.engine.job, bench.setting)
  claim if is_scribed(bench) and bench.measured_leads() is not none {
    result is some(plan)
      and (plan.rod.target else bench.setting.rod) == advised.rod
      and (plan.eccentric.target else bench.setting.eccentric) == advised.eccentric
  }

  (for_rod, for_eccentric) = try working_pairs(bench)
  job = bench.engine.job
  proof one_move_rights_the_rod(job, for_rod.setting)

  // The two parts may be advised from different settings.
  proof only_right_parts_stay(job, for_rod.setting, bench.setting)
  proof only_right_parts_stay(job, for_eccentric.setting, bench.setting)
  Plan {
    rod: rod_plan(job, for_rod, bench.setting.rod),
    eccentric: eccentric_plan(job, for_eccentric, bench.setting.eccentric),
  }
}

fn is_scribed(bench: Bench) -> Bool {
  bench.mark(:head)?.method == :scribed and bench.mark(:crank)?.method == :scribed
}

// A part that was right when it was measured may have been moved since, and is then sent back.
fn rod_plan(job: Job, pair: Pair, now: Int) -> RodPlan {
  is_equal = judge(pair.leads, job.limits()).balance == :equal
  target = pair.setting.rod + advise(job, pair.leads).rod
  RodPlan {
    apart: pair.leads.difference().abs(),
    is_equal,
    target: if is_equal and now == target { none } else { target },
  }
}

fn eccentric_plan(job: Job, pair: Pair, now: Angle) -> EccentricPlan {
  timing = timing_to_cure(pair.leads, job.limits())
  target = turned(pair.setting.eccentric, advise(job, pair.leads).eccentric)
  EccentricPlan {
    average: pair.leads.average(),
    timing,
    target: if timing == :on_time and now == target { none } else { target },
  }
}

proof fn only_right_parts_stay(job: Job, measured: Setting, now: Setting) {
  spec (pair, verdict) =
    (true_pair(job, measured), judge(leads(job.dimensions(), now), job.limits()))
  claim if rod_plan(job, pair, now.rod).target is none { verdict.balance == :equal }
  claim if eccentric_plan(job, pair, now.eccentric).target is none { verdict.timing == :on_time }

  a_pass_has_no_fault(job, measured)
  balance_ignores_the_eccentric(job.dimensions(), measured, now.eccentric, job.limits())
  timing_ignores_the_rod(job.dimensions(), measured, now.rod, job.limits())
}

// True readings say the same of a part, wherever the other part was when they were taken.
proof fn rod_plans_agree(job: Job, one: Setting, other: Setting, now: Int) {
  require one.rod == other.rod
  claim rod_plan(job, true_pair(job, one), now) == rod_plan(job, true_pair(job, other), now)

  // At both settings, the leads differ by just what the rod makes them.
  the_rod_trades_lead(job.dimensions(), one)
  the_rod_trades_lead(job.dimensions(), other)
}

proof fn eccentric_plans_agree(job: Job, one: Setting, other: Setting, now: Angle) {
  require one.eccentric == other.eccentric
  claim eccentric_plan(job, true_pair(job, one), now)
    == eccentric_plan(job, true_pair(job, other), now)

  the_rod_trades_lead(job.dimensions(), one)
  the_rod_trades_lead(job.dimensions(), other)
  a_pass_has_no_fault(job, one)
  a_pass_has_no_fault(job, other)
  timing_ignores_the_rod(job.dimensions(), one, other.rod, job.limits())
}

proof fn a_measured_setting_is_listed(bench: Bench) {
  claim if bench.measured_leads() is not none and is_scribed(bench) {
    any pair in pairs(bench.notes, 0, 180) { pair.setting == bench.setting }
  }
}

spec fn has_only_moved(was: Bench, now: Bench) -> Bool {
  now.engine == was.engine
    and now.notes == was.notes
    and now.mark(:head) == was.mark(:head)
    and now.mark(:crank) == was.mark(:crank)
}

proof fn unmoved_parts_are_read_alike(was: Bench, now: Bench) {
  require is_scribed(was) and has_only_moved(was, now)

  claim (working_pairs(now) is none) == (working_pairs(was) is none)
  claim if working_pairs(was) is some(before) and working_pairs(now) is some(after) {
    (if now.setting.rod == was.setting.rod { after.0.setting.rod == before.0.setting.rod })
      and (if now.setting.eccentric == was.setting.eccentric {
        after.1.setting.eccentric == before.1.setting.eccentric
      })
  }

  a_measured_setting_is_listed(was)
  a_measured_setting_is_listed(now)
}

// With both ends scribed, moving one part without measuring never changes what's said of the other.
pub proof fn each_part_is_advised_apart(was: Bench, now: Bench) {
  require is_scribed(was) and has_only_moved(was, now)

  claim if now.setting.rod == was.setting.rod { plan_for(now)?.rod == plan_for(was)?.rod }
  claim if now.setting.eccentric == was.setting.eccentric {
    plan_for(now)?.eccentric == plan_for(was)?.eccentric
  }

  unmoved_parts_are_read_alike(was, now)
  if working_pairs(was) is some(before) and working_pairs(now) is some(after) {
    spec job = was.engine.job
    if now.setting.rod == was.setting.rod {
      rod_plans_agree(job, before.0.setting, after.0.setting, now.setting.rod)
    }

    if now.setting.eccentric == was.setting.eccentric {
      eccentric_plans_agree(job, before.1.setting, after.1.setting, now.setting.eccentric)
    }
  }
}
