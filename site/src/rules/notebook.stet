// Sorts a bench's readings into lines, one for each setting that was measured, and picks the ones
// to work from.
import ./angle { Angle }
import ./bench { Bench, Note }
import ./jobs { Job }
import ./linkage { End, Setting }
import ./verdict { Leads, Reading, gauge, leads }

pub data Line {
  setting: Setting,
  head: Reading? = none,
  crank: Reading? = none,
  // Where its latest reading is among the notes.
  last_note: Int,
}

// A line that has both ends' readings.
pub data Pair { setting: Setting, leads: Leads }

fn Line.pair(self) -> Pair? {
  Pair { setting: @setting, leads: Leads { head: try @head, crank: try @crank } }
}

// The lines are in the order of their first readings. Readings from a mark that has since been
// moved are left out.
pub fn lines(bench: Bench) -> List<Line> {
  claim every line in result {
    is_true_to(bench, line.setting, :head, line.head)
      and is_true_to(bench, line.setting, :crank, line.crank)
  }

  lines_at(bench.notes, Marks { head: bench.mark(:head)?.crank, crank: bench.mark(:crank)?.crank })
}

data Marks { head: Angle?, crank: Angle? }

fn Marks.at(self, end: End) -> Angle? {
  if end == :head { @head } else { @crank }
}

// This doesn't take the bench, so that a proof can see that moving a part leaves the lines alone.
fn lines_at(notes: [Note], marks: Marks) -> List<Line> {
  claim every line in result { is_from(notes, marks, line) }
  claim every note in notes {
    marks.at(note.end) != note.crank or any line in result { has_entry_for(line, note) }
  }

  claim every one in result {
    every other in result { one.setting != other.setting or one == other }
  }

  var found = Map<Setting, Line>()
  for i, note in notes {
    invariant every setting, line in found {
      line.setting == setting and is_from(notes, marks, line)
    }

    invariant every seen in notes[..i] {
      marks.at(seen.end) != seen.crank
        or (found.get(seen.setting) is some(line) and has_entry_for(line, seen))
    }

    if marks.at(note.end) != note.crank { continue }
    edit line = found.get_or_insert(note.setting, Line { setting: note.setting, last_note: i })
    if note.end == :head { line.head = note.reading } else { line.crank = note.reading }
    line.last_note = i
  }

  found.values()
}

// The lines that have both readings, ending with the one that was measured last.
fn pairs(listed: [Line]) -> List<Pair> {
  listed.sorted_by(line => line.last_note).filter_map(line => line.pair())
}

// The readings that each part is advised from.
pub data WorkingPairs { rod: Pair, eccentric: Pair }

// Readings for the present setting are best, and then any with that part where it is now. While a
// part is being moved, the pair that was measured last still says where it's going.
pub fn working_pairs(bench: Bench) -> WorkingPairs? {
  claim if result is some(working) {
    is_true_pair(bench, working.rod) and is_true_pair(bench, working.eccentric)
  }

  claim if bench.measured_leads() is some(found) {
    result is some(working)
      and working.rod == working.eccentric
      and working.rod == Pair { setting: bench.setting, leads: found }
  }

  claim if bench.is_scribed() and result is some(working) {
    working.rod == true_pair(bench.engine.job, working.rod.setting)
      and working.eccentric == true_pair(bench.engine.job, working.eccentric.setting)
  }

  now = bench.setting
  if bench.measured_leads() is some(found) {
    present = Pair { setting: now, leads: found }
    return WorkingPairs { rod: present, eccentric: present }
  }

  taken = pairs(lines(bench))
  last = try taken.last()

  // At a mark that's a little off, the eccentric changes the difference between the leads too.
  is_exact = bench.is_scribed()
  for_rod = taken.last_where(it => {
    it.setting.rod == now.rod and (is_exact or it.setting.eccentric == last.setting.eccentric)
  })

  for_eccentric = taken.last_where(it => it.setting.eccentric == now.eccentric)
  WorkingPairs { rod: for_rod else last, eccentric: for_eccentric else last }
}

// The rest of this file is for the proofs.

// Whether a reading is blank, or is what the gauge reads at this end's mark with this setting.
spec fn is_true_to(bench: Bench, setting: Setting, end: End, reading: Reading?) -> Bool {
  reading is none
    or (bench.mark(end) is some(mark)
      and reading == gauge(bench.dimensions(), setting, mark.crank, end))
}

spec fn is_true_pair(bench: Bench, pair: Pair) -> Bool {
  is_true_to(bench, pair.setting, :head, pair.leads.head)
    and is_true_to(bench, pair.setting, :crank, pair.leads.crank)
}

pub spec fn true_pair(job: Job, setting: Setting) -> Pair {
  Pair { setting, leads: leads(job.dimensions(), setting) }
}

// Whether this is a note's own line, and its end isn't blank there.
spec fn has_entry_for(line: Line, note: Note) -> Bool {
  line.setting == note.setting
    and (if note.end == :head { line.head } else { line.crank }) is not none
}

// Whether each of a line's readings is among the notes, at that end's mark.
spec fn is_from(notes: [Note], marks: Marks, line: Line) -> Bool {
  is_noted(notes, marks, line.setting, :head, line.head)
    and is_noted(notes, marks, line.setting, :crank, line.crank)
}

spec fn is_noted(notes: [Note], marks: Marks, setting: Setting, end: End, entry: Reading?) -> Bool {
  reading = entry else return true
  marks.at(end) is some(crank) and notes.has(Note { setting, crank, end, reading })
}

proof fn a_measured_setting_is_listed(bench: Bench) {
  claim if bench.measured_leads() is not none and bench.is_scribed() {
    any pair in pairs(lines(bench)) { pair.setting == bench.setting }
  }
}

pub spec fn has_only_moved(was: Bench, now: Bench) -> Bool {
  now.engine == was.engine
    and now.notes == was.notes
    and now.mark(:head) == was.mark(:head)
    and now.mark(:crank) == was.mark(:crank)
}

pub proof fn unmoved_parts_are_read_alike(was: Bench, now: Bench) {
  require was.is_scribed() and has_only_moved(was, now)

  claim (working_pairs(now) is none) == (working_pairs(was) is none)
  claim if working_pairs(was) is some(before) and working_pairs(now) is some(after) {
    (if now.setting.rod == was.setting.rod { after.rod.setting.rod == before.rod.setting.rod })
      and (if now.setting.eccentric == was.setting.eccentric {
        after.eccentric.setting.eccentric == before.eccentric.setting.eccentric
      })
  }

  a_measured_setting_is_listed(was)
  a_measured_setting_is_listed(now)
}
