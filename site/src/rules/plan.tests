import ./helpers { Brief, measure_at_mark, measure_both_ends, scribe_both_ends }
import ./jobs { engine_for }
import ./linkage { End }

// There are few sizes of step, so that a part often comes back to where it was measured.
type Step = measure(End) | measure_both | rod(is_up: Bool) | eccentric(is_up: Bool)

test "with scribed ends, a move of one part leaves what's said of the other" (
  brief: Brief?,
  steps: List<Step>,
) {
  job = brief.map(it => Job.mine(it.drawing())) else each(Job.limp, Job.sluggard, Job.contrary)
  var bench = Bench(engine_for(job, 0))
  scribe_both_ends(edit bench)
  for step in [Step.measure_both] + steps {
    before = plan_for(bench)
    match step {
      :measure(end) => measure_at_mark(edit bench, end)
      :measure_both => measure_both_ends(edit bench)
      :rod(is_up) => {
        bench.lengthen_rod(if is_up { 5 } else { -5 })
        expect plan_for(bench)?.eccentric == before?.eccentric
      }
      :eccentric(is_up) => {
        bench.advance_eccentric(if is_up { 10 } else { -10 })
        expect plan_for(bench)?.rod == before?.rod
      }
    }
  }
}
