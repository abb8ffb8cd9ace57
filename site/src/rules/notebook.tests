import ./dimensions { standard }
import ./helpers { measure_at_mark, scribe, turn_to }
import ./jobs { engine_for }

// There are few places and small adjustments, so that steps often come back to the same reading.
type Move =
  | eye(End, is_off: Bool)
  | scribe(End)
  | measure(End)
  | rod(is_up: Bool)
  | eccentric(is_up: Bool)

// A fitter who only remembers where each mark is, and what has been measured.
data Fitter { marks: Map<End, Angle> = Map(), taken: List<(Setting, End, Angle)> = [] }

fn Fitter.reading(self, setting: Setting, end: End) -> Reading? {
  crank = try @marks.get(end)
  if @taken.has((setting, end, crank)) { gauge(standard, setting, crank, end) } else { none }
}

// What the notebook shows of a line.
data Row { setting: Setting, head: Reading?, crank: Reading? }

fn Fitter.lines(self) -> List<Row> {
  var found = List<Row>()
  for (setting, end, crank) in @taken {
    if @marks.get(end) != crank or found.any(line => line.setting == setting) { continue }
    found.push(Row { setting, head: @reading(setting, :head), crank: @reading(setting, :crank) })
  }

  found
}

// The settings whose readings are used for the rod, and for the eccentric.
fn Fitter.works_from(self, now: Setting, is_scribed: Bool) -> (Setting, Setting)? {
  var whole = List<Setting>()
  for (setting, end, crank) in @taken {
    has_both = End.all.all(it => @reading(setting, it) is not none)
    if has_both and @marks.get(end) == crank { whole.push(setting) }
  }

  if whole.has(now) { return (now, now) }
  last = try whole.last()
  var rod = last, eccentric = last
  for setting in whole {
    if setting.eccentric == now.eccentric { eccentric = setting }
    if setting.rod == now.rod and (is_scribed or setting.eccentric == last.eccentric) {
      rod = setting
    }
  }

  (rod, eccentric)
}

test "the bench and its notebook agree with a fitter's memory" (moves: List<Move>) {
  var bench = Bench(engine_for(:sluggard, 0)), fitter = Fitter {}
  for move in [Move.scribe(:head), :scribe(:crank), :measure(:head), :measure(:crank)] + moves {
    match move {
      :eye(end, is_off) => {
        fitter.marks[end] = end.dead_center + (if is_off { 2 } else { 0 })
        turn_to(edit bench, fitter.marks[end])
        bench.mark_by_eye()
      }
      :scribe(end) => {
        fitter.marks[end] = end.dead_center
        scribe(edit bench, end)
      }
      :measure(end) => {
        fitter.taken.push((bench.setting, end, fitter.marks[end]))
        measure_at_mark(edit bench, end)
      }
      :rod(is_up) => bench.lengthen_rod(if is_up { 1 } else { -1 })
      :eccentric(is_up) => bench.advance_eccentric(if is_up { 1 } else { -1 })
    }

    for end in End.all {
      expect bench.mark(end)?.crank == fitter.marks.get(end)
      expect bench.lead(end) == fitter.reading(bench.setting, end)
    }

    expect lines(bench).map(it => Row { setting: it.setting, head: it.head, crank: it.crank })
      == fitter.lines()
    expect working_pairs(bench).map(it => (it.rod.setting, it.eccentric.setting))
      == fitter.works_from(bench.setting, End.all.all(end => bench.mark(end)?.method == :scribed))
  }
}
