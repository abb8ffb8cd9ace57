import ./helpers { Brief, drawing_of, measure_both_ends, scribe_both_ends, small_engine }
import ./jobs { Luck, engine_for }
import ./notebook { lines }
import ./plan { plan_for }

const small = Job.mine(small_engine)
const other = Job.mine(drawing_of([1905, 4445, 476, 90, 0, 160, 10, 20]))
const more_lead = Job.mine(drawing_of([1905, 4445, 476, 100, 0, 160, 20, 30]))

fn arrived(job: Job) -> Bench { Bench(engine_for(job, 0)) }

// With that luck, the rod is 12 notches short and the eccentric 12° late.
fn cured(job: Job) -> Bench {
  var bench = arrived(job)
  bench.lengthen_rod(12)
  bench.advance_eccentric(12)
  bench
}

fn passed() -> OwnEngine {
  var own = OwnEngine()
  own.redraw(arrived(small))
  own.keep(cured(small))
  own.record(Trial(cured(small)))
  own
}

test "a pass outlasts a start over and the same figures, and is saved with them" {
  var own = passed()
  own.redraw(arrived(small))
  expect own.bench == cured(small)
  own.keep(arrived(small))
  expect own.bench == arrived(small) and own.has_passed(small) and not own.has_passed(other)
  expect json.try_decode<OwnEngine>(json.encode(own)) == own
}

test "new figures clear the pass, and going back to the old ones doesn't restore it" {
  var own = passed()
  own.redraw(arrived(other))
  expect own.bench == arrived(other) and not own.has_passed(other) and not own.has_passed(small)
  own.redraw(arrived(small))
  expect not own.has_passed(small)
}

test "a tab that's behind can save neither its work nor its pass under new figures" {
  var own = passed()
  own.redraw(arrived(other))
  own.keep(cured(small))
  own.record(Trial(cured(small)))
  own.record(Trial(arrived(other)))
  expect own == OwnEngine { bench: arrived(other) }
}

test "other leads keep the work, and hide the pass until its own leads are back" {
  var own = passed()
  own.redraw(arrived(more_lead))
  expect own.bench?.setting == cured(small).setting
  expect own.bench?.engine == Engine { ..arrived(small).engine, job: more_lead }
  expect not own.has_passed(more_lead) and not own.has_passed(small)
  expect json.try_decode<OwnEngine>(json.encode(own)) == own
  own.redraw(arrived(small))
  expect own.bench == cured(small) and own.has_passed(small)
}

test "new dimensions clear the passes of other leads too" {
  var own = passed()
  for job in [more_lead, other, more_lead, small] { own.redraw(arrived(job)) }
  expect not own.has_passed(small)
}

test "a tab that hasn't heard of new leads keeps its work, but not its pass or a start over" {
  var own = OwnEngine()
  own.redraw(arrived(small))
  own.redraw(arrived(more_lead))
  own.keep(cured(small))
  own.record(Trial(cured(small)))
  own.keep(Bench(engine_for(small, 1)))
  expect own == OwnEngine { bench: cured(small).with_leads_of(more_lead) }
}

// Measures both ends, and puts both parts where the notebook says.
fn go_round(edit bench: Bench) {
  measure_both_ends(edit bench)
  plan = plan_for(bench) else panic("both ends were measured")
  if plan.rod.target is some(rod) { bench.lengthen_rod(i8(rod - bench.setting.rod)) }
  if plan.eccentric.target is some(angle) {
    bench.advance_eccentric(angle - bench.setting.eccentric)
  }
}

test "from any range to any other, the notebook keeps its lines and ends in a pass" (
  first: Brief,
  second: Brief,
  luck: Luck,
) {
  var bench = Bench(engine_for(:mine(first.drawing()), luck))
  scribe_both_ends(edit bench)
  go_round(edit bench)
  next = Job.mine(Brief { ..second, sketch: first.sketch }.drawing())
  var own = OwnEngine { bench }
  own.redraw(arrived(next))
  var carried = copy own.bench else panic("the engine is kept")
  expect lines(carried) == lines(bench)
  for _ in 0..3 { go_round(edit carried) }
  own.record(Trial(carried))
  expect own.has_passed(next)
}
