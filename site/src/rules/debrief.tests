import ./air { Gait }
import ./angle { every_angle, turned }
import ./dimensions { standard }
import ./helpers { Brief, every_setting }
import ./jobs { Job, engine_for }
import ./ports { cycle }
import ./verdict { Timing }

fn goes(setting: Setting, job: Job) -> (Gait, Beat) {
  debrief = Debrief(job, setting)
  (debrief.run.gait, debrief.beat)
}

fn as_found(job: Job) -> (Gait, Beat) { goes(engine_for(job, 0).setting, job) }

test "each engine first runs as its story says" {
  expect as_found(:limp) == (:forward, :limp(:head, :wholly(:rod)))
  expect as_found(:sluggard) == (:forward, :even)
  expect as_found(:fresh) == (:forward, :limp(:crank, :wholly(:rod)))
  expect as_found(:contrary) == (:backward, :even)
}

test "every setting that passes runs forward with an even beat" {
  job = each(Job.limp, Job.fresh, Job.show)
  passing = every_setting().filter(setting => judge(leads(standard, setting), job.limits()).passes)
  expect not passing.is_empty()
  for setting in passing { expect goes(setting, job) == (:forward, :even) }
}

// An engine that runs backward is early or late just as its mirror image would be going forward.
fn timing_as_it_runs(debrief: Debrief) -> Timing {
  if debrief.run.gait == :forward { return debrief.verdict.timing }
  mirrored = Setting { ..debrief.setting, eccentric: turned(0, -debrief.setting.eccentric) }
  judge(leads(standard, mirrored), debrief.job.limits()).timing
}

// The page says that such a limp comes from late timing, and favors the crank end.
test "a limp that isn't from unequal openings comes only with late timing" {
  set_time_limit(120s)
  var seen = 0
  for eccentric in 0..360 by 6 {
    for rod in [-8, -4, -1, 0, 1, 4] {
      debrief = Debrief(Job.limp, Setting { rod, eccentric })
      :limp(strong, :wholly(:timing) | :partly(_) | :unexplained) = debrief.beat else continue
      expect timing_as_it_runs(debrief) == :late and strong == :crank
      seen += 1
    }
  }

  expect seen > 0
}

test "a limping engine gives one big puff and one little one in each turn" {
  debrief = Debrief(Job.limp, engine_for(:limp, 0).setting)
  head = every_angle.filter_map(crank => debrief.puff(:head, crank, turned(crank, 1)))
  other = every_angle.filter_map(crank => debrief.puff(:crank, crank, turned(crank, 1)))
  expect head.size == 1 and other.size == 1 and head[0] > 1.5 * other[0]
}

// Each of these was once put down to the rod alone.
test "a limp that a right rod wouldn't cure is put down to the timing as well" {
  (rod, eccentric, strong, righted) = each(
    (4, 88, End.crank, Beat.limp(:crank, :wholly(:timing))),
    (-16, 86, End.head, Beat.limp(:crank, :wholly(:timing))),
    (8, 160, End.crank, Beat.stalled),
  )

  expect Debrief(Job.limp, Setting { rod, eccentric }).beat == :limp(strong, :wholly(:both))
  expect Debrief(Job.limp, Setting { rod: 0, eccentric }).beat == righted
}

// The page's words take all of this for granted. Show day's limits differ from the first job's in
// calling a rod that's one notch out unequal, so those rods are tried under both.
test "at every setting, the beat agrees with the findings" {
  set_time_limit(300s)
  quarter = each(0..4)
  var limps = 0
  for setting in every_setting().filter(it => it.eccentric % 4 == quarter) {
    for job in if setting.rod.abs() == 1 { [Job.limp, Job.show][..] } else { [Job.limp][..] } {
      debrief = Debrief(job, setting)
      if debrief.beat == :stalled { continue }
      expect (debrief.run.gait == :backward) == (debrief.verdict.timing == :reversed)
      :limp(strong, cause) = debrief.beat else continue
      timing = timing_as_it_runs(debrief)
      limps += 1
      if cause == :wholly(:both) { expect timing is :late | :early }
      if cause is :wholly(:rod | :both) {
        long = cycle(standard, setting, strong).admission else panic("it never opens")
        short = cycle(standard, setting, strong.other()).admission else panic("it never opens")
        expect long.degrees() > short.degrees()
      } else {
        expect timing == :late and strong == :crank
        expect goes(Setting { ..setting, eccentric: 126 }, job) == (:forward, :even)
      }
    }
  }

  expect limps > 500
}

test "on any drawing, a limp goes when what's blamed for it is put right" (brief: Brief) {
  job = Job.mine(brief.drawing())
  best = job.well_set().eccentric
  for rod in [-12, 0, 5] {
    for eccentric in [best - 25, best - 8, best, best + 12, 360 - best] {
      debrief = Debrief(job, Setting { rod, eccentric })
      :limp(strong, cause) = debrief.beat else continue
      if cause is :partly(:timing | :both) {
        retimed = Debrief(job, Setting { rod, eccentric: best })
        expect retimed.beat != :stalled and retimed.run.share(strong) < debrief.run.share(strong)
      }

      is_on_time = debrief.verdict.timing == :on_time
      righted = match cause {
        :wholly(:rod) => Setting { rod: 0, eccentric }
        :wholly(:timing) => Setting { rod, eccentric: best }
        :wholly(:both) => job.well_set()
        :partly(_) | :unexplained => Setting {
          rod: 0,
          eccentric: if is_on_time { eccentric } else { best },
        }
      }

      expect (Debrief(job, righted).beat == :even) == (cause is :wholly(_))
    }
  }
}
