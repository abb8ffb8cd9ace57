import ./dimensions { standard }
import ./helpers { Brief, every_setting }
import ./verdict { Balance, Timing }

fn faults(job: Job, luck: Luck = 0) -> (Balance, Timing) {
  found = judge(leads(standard, engine_for(job, luck).setting), job.limits())
  (found.balance, found.timing)
}

test "each engine arrives with the faults that its story hints at" {
  expect faults(:limp) == (:wider_at(:head), :on_time)
  expect faults(:sluggard) == (:equal, :late)
  expect faults(:fresh) == (:wider_at(:crank), :early)
  expect faults(:contrary) == (:equal, :reversed)
}

test "an engine for show day always has both faults" (luck: Luck) {
  (balance, timing) = faults(:show, luck: luck)
  expect balance != :equal and timing is :late | :early
}

test "under each job's limits, a setting passes just when it has neither fault" {
  job = each(Job.limp, Job.sluggard, Job.fresh, Job.contrary, Job.show)
  for setting in every_setting() {
    found = judge(leads(standard, setting), job.limits())
    expect found.passes == (found.balance == :equal and found.timing == :on_time)
  }
}

// The lead is 5 sin(eccentric - 90°) - 2.5, which from 123° to 130° goes 0.22, 0.30, 0.37, 0.44,
// 0.51, 0.58, 0.65 and 0.71.
test "each job's timing is right at just the angles that give its lead" {
  (job, first, last) = each(
    (Job.limp, 124, 129),
    (Job.sluggard, 124, 129),
    (Job.fresh, 126, 127),
    (Job.contrary, 126, 127),
    (Job.show, 126, 126),
  )

  for setting in every_setting() {
    angle = setting.eccentric
    expected: Timing = if angle >= 180 {
      :reversed
    } else if angle > last {
      :early
    } else if angle < first {
      :late
    } else {
      :on_time
    }

    expect judge(leads(standard, setting), job.limits()).timing == expected
  }
}

test "an engine from a drawing arrives with each fault in every size, either way" (brief: Brief) {
  job = Job.mine(brief.drawing())
  best = job.well_set().eccentric
  found = List.filled_by(16, draw => engine_for(job, 17 * draw).setting)
  sizes: List<Int> = [-12, -11, -10, -9, -8, -7, -6, -5, 5, 6, 7, 8, 9, 10, 11, 12]
  expect found.map(it => Int(it.rod)) == sizes and found.map(it => it.eccentric - best) == sizes
}
