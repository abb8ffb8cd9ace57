// Sorts a bench's readings into lines, one for each setting that was measured, and says what
// they call for.
import ./advice { advise, after_advice, one_move_rights_the_rod, timing_to_cure }
import ./angle { Angle, turned }
import ./bench { Bench }
import ./jobs { a_pass_has_no_fault }
import ./linkage { End, Setting }
import ./verdict {
  Leads, Reading, balance_ignores_the_eccentric, gauge, judge, leads, timing_ignores_the_rod,
}

pub data Line { setting: Setting, head: Reading? = none, crank: Reading? = none }

pub fn Line.leads(self) -> Leads? { Leads { head: try @head, crank: try @crank } }

// Whether a reading is blank, or is what the gauge reads at this end's mark with this setting.
spec fn is_true_to(bench: Bench, setting: Setting, end: End, reading: Reading?) -> Bool {
  reading is none
    or (bench.mark(end) is some(mark)
      and reading == gauge(bench.dimensions(), setting, mark.crank, end))
}

spec fn is_true_line(bench: Bench, line: Line) -> Bool {
  is_true_to(bench, line.setting, :head, line.head)
    and is_true_to(bench, line.setting, :crank, line.crank)
}

// Readings from a mark that has since been moved are left out.
pub fn lines(bench: Bench) -> List<Line> {
  claim every line in result { is_true_line(bench, line) }

  var found = Map<Setting, Line>()
  for note in bench.notes {
    invariant every setting, line in found { line.setting == setting and is_true_line(bench, line) }

    if bench.mark(note.end)?.crank != note.crank { continue }
    edit line = found.get_or_insert(note.setting, Line { setting: note.setting })
    if note.end == :head { line.head = note.reading } else { line.crank = note.reading }
  }

  found.values()
}

// The readings to work from. Those for the present setting are best, but while it's being changed,
// the last pair still says where it's going.
pub fn working_pair(bench: Bench) -> (Setting, Leads)? {
  claim if result is some((setting, pair)) {
    is_true_line(bench, Line { setting, head: pair.head, crank: pair.crank })
  }

  claim if bench.measured_leads() is some(pair) { result == some((bench.setting, pair)) }

  if bench.measured_leads() is some(pair) { return (bench.setting, pair) }
  line = try lines(bench).last_where(line => line.leads() is not none)
  (line.setting, try line.leads())
}

// A pair of readings, and where they say to put each part. That's none for one that can stay where
// it is now.
pub data Plan { leads: Leads, rod: Int?, eccentric: Angle? }

pub fn plan_for(bench: Bench) -> Plan? {
  claim result?.leads == working_pair(bench).map(pair => pair.1)

  // With both ends scribed, a part is left alone only if it's right as the engine is now set,
  // however old the readings are.
  spec are_scribed =
    bench.mark(:head)?.method == :scribed and bench.mark(:crank)?.method == :scribed
  spec now = judge(leads(bench.dimensions(), bench.setting), bench.engine.job.limits())
  claim if are_scribed and result is some(plan) {
    (plan.rod is not none or now.balance == :equal)
      and (plan.eccentric is not none or now.timing == :on_time)
  }

  // If they've both been measured as it's now set, the plan is the advice on the true leads.
  claim if are_scribed and bench.measured_leads() is not none {
    result is some(plan)
      and (plan.rod else bench.setting.rod) == after_advice(bench.engine.job, bench.setting).rod
      and (plan.eccentric else bench.setting.eccentric)
        == after_advice(bench.engine.job, bench.setting).eccentric
  }

  (measured, pair) = try working_pair(bench)
  limits = bench.engine.job.limits()
  advice = advise(bench.engine.job, pair)
  rod = measured.rod + advice.rod
  eccentric = turned(measured.eccentric, advice.eccentric)

  // A part that was right when it was measured may have been moved since.
  rod_stays = judge(pair, limits).balance == :equal and bench.setting.rod == rod
  eccentric_stays =
    timing_to_cure(pair, limits) == :on_time and bench.setting.eccentric == eccentric
  proof one_move_rights_the_rod(bench.engine.job, measured)
  proof a_pass_has_no_fault(bench.engine.job, measured)
  proof balance_ignores_the_eccentric(bench.dimensions(), measured, bench.setting.eccentric, limits)
  proof timing_ignores_the_rod(bench.dimensions(), measured, bench.setting.rod, limits)
  Plan {
    leads: pair,
    rod: if rod_stays { none } else { rod },
    eccentric: if eccentric_stays { none } else { eccentric },
  }
}
