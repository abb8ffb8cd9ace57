// Sorts a bench's readings into lines, one for each setting that was measured.
import ./bench { Bench }
import ./linkage { Setting }
import ./verdict { Leads, Reading }

pub data Line { setting: Setting, head: Reading? = none, crank: Reading? = none }

pub fn Line.leads(self) -> Leads? { Leads { head: try @head, crank: try @crank } }

// Readings from a mark that has since been moved are left out.
pub fn lines(bench: Bench) -> List<Line> {
  var found = Map<Setting, Line>()
  for note in bench.notes {
    if bench.mark(note.end)?.crank != note.crank { continue }
    edit line = found.get_or_insert(note.setting, Line { setting: note.setting })
    if note.end == :head { line.head = note.reading } else { line.crank = note.reading }
  }

  found.values()
}

// The readings to work from. Those for the present setting are best, but while it's being changed,
// the last pair still says where it's going.
pub fn working_pair(bench: Bench) -> (Setting, Leads)? {
  if bench.measured_leads() is some(leads) { return (bench.setting, leads) }
  line = try lines(bench).last_where(line => line.leads() is not none)
  (line.setting, try line.leads())
}
