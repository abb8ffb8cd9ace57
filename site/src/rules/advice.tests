import ./dimensions { standard }
import ./helpers { Brief, drawing_of, every_setting, small_engine }
import ./verdict { Reading }

fn followed(job: Job, setting: Setting) -> Setting {
  Advice { rod, eccentric } = advise(job, leads(job.dimensions(), setting))
  Setting { rod: setting.rod + rod, eccentric: turned(setting.eccentric, eccentric) }
}

test "from any setting at all, two rounds of advice pass the job" {
  job = each(Job.limp, Job.sluggard, Job.fresh, Job.contrary, Job.show)
  for setting in every_setting() {
    set = followed(job, followed(job, setting))
    expect judge(leads(standard, set), job.limits()).passes
  }
}

test "a reversed eccentric goes back by the shorter way" {
  found = leads(standard, Setting { rod: -4, eccentric: 234 })
  expect advise(:show, found) == Advice { rod: 4, eccentric: -108 }
}

test "timing that's only just late still gets a degree" {
  (head, crank) = (Reading { gap: 39, is_opening: true }, Reading { gap: 45, is_opening: true })
  expect advise(:show, Leads { head, crank }) == Advice { rod: -1, eccentric: 1 }
}

test "readings with that same average are left alone if they pass" {
  lead = Reading { gap: 42, is_opening: true }
  expect advise(:show, Leads { head: lead, crank: lead }) == Advice { rod: 0, eccentric: 0 }
}

// Marks by eye can give any pair of readings, and not only those that a setting does.
test "late readings are always advanced, and early ones retarded" {
  job = each(Job.limp, Job.fresh, Job.show, Job.mine(small_engine))
  limits = job.limits()
  for head in -800..=400 by 7 {
    for crank in -800..=400 by 11 {
      found = Leads {
        head: Reading { gap: head, is_opening: true },
        crank: Reading { gap: crank, is_opening: true },
      }

      turn = advise(job, found).eccentric
      timing = timing_to_cure(found, limits)
      expect (turn > 0) == (timing == :late) and (turn < 0) == (timing == :early)
    }
  }
}

fn rounds_to_pass(job: Job, start: Setting) -> Int {
  var setting = start
  for rounds in 0..10 {
    if judge(leads(job.dimensions(), setting), job.limits()).passes { return rounds }
    setting = followed(job, setting)
  }

  panic("the advice never gets there")
}

test "whatever the drawing and the setting, three rounds of advice pass it" (brief: Brief) {
  job = Job.mine(brief.drawing())
  for eccentric in 0..360 by 7 {
    expect rounds_to_pass(job, Setting { rod: eccentric % 61 - 30, eccentric }) <= 3
  }
}

// Working from the sine, the advice for this one hops between 169° and 171°.
test "a drawing that passes at only one angle, where the valve is slow, can be passed" {
  drawing = drawing_of([1000, 5000, 400, 0, 0, 200, 197, 197])
  expect drawing.passing_angles() == [170]
  for eccentric in every_angle {
    expect rounds_to_pass(:mine(drawing), Setting { rod: 7, eccentric }) <= 3
  }
}
