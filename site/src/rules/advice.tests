import ./helpers { every_setting }
import ./jobs { Job }
import ./linkage { Setting }
import ./verdict { Reading, leads }

fn followed(setting: Setting, limits: Limits) -> Setting {
  Advice { rod, eccentric } = advise(leads(setting), limits)
  Setting { rod: setting.rod + rod, eccentric: turned(setting.eccentric, eccentric) }
}

test "from any setting at all, two rounds of advice pass the job" {
  job = each(Job.limp, Job.sluggard, Job.fresh, Job.contrary, Job.show)
  for setting in every_setting() {
    set = followed(followed(setting, job.limits), job.limits)
    expect judge(leads(set), job.limits).passes
  }
}

test "a reversed eccentric goes back by the shorter way" {
  found = leads(Setting { rod: -4, eccentric: 234 })
  expect advise(found, Job.show.limits) == Advice { rod: 4, eccentric: -108 }
}

test "timing that's only just late still gets a degree" {
  lead = Reading { gap: 42, is_opening: true }
  expect advise(Leads { head: lead, crank: lead }, Job.show.limits)
    == Advice { rod: 0, eccentric: 1 }
}
