// Sorts a bench's readings into lines, one for each setting that was measured.
import ./bench { Bench }
import ./linkage { End, Setting }
import ./verdict { Leads, Reading, gauge }

pub data Line { setting: Setting, head: Reading? = none, crank: Reading? = none }

pub fn Line.leads(self) -> Leads? { Leads { head: try @head, crank: try @crank } }

// Whether a reading is blank, or is what the gauge reads at this end's mark with this setting.
spec fn is_true_to(bench: Bench, setting: Setting, end: End, reading: Reading?) -> Bool {
  reading is none or (bench.mark(end) is some(mark) and reading == gauge(setting, mark.crank, end))
}

spec fn is_true_line(bench: Bench, line: Line) -> Bool {
  is_true_to(bench, line.setting, :head, line.head)
    and is_true_to(bench, line.setting, :crank, line.crank)
}

// Readings from a mark that has since been moved are left out.
pub fn lines(bench: Bench) -> List<Line> {
  claim every line in result { is_true_line(bench, line) }

  var found = Map<Setting, Line>()
  for note in bench.notes {
    invariant every setting, line in found { line.setting == setting and is_true_line(bench, line) }

    if bench.mark(note.end)?.crank != note.crank { continue }
    edit line = found.get_or_insert(note.setting, Line { setting: note.setting })
    if note.end == :head { line.head = note.reading } else { line.crank = note.reading }
  }

  found.values()
}

// The readings to work from. Those for the present setting are best, but while it's being changed,
// the last pair still says where it's going.
pub fn working_pair(bench: Bench) -> (Setting, Leads)? {
  claim if result is some((setting, pair)) {
    is_true_line(bench, Line { setting, head: pair.head, crank: pair.crank })
  }

  claim if bench.measured_leads() is some(pair) { result == some((bench.setting, pair)) }

  if bench.measured_leads() is some(leads) { return (bench.setting, leads) }
  line = try lines(bench).last_where(line => line.leads() is not none)
  (line.setting, try line.leads())
}
