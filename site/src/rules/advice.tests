import ./dimensions { standard }
import ./helpers { every_setting }
import ./jobs { Job }
import ./verdict { Reading }

fn followed(setting: Setting, limits: Limits) -> Setting {
  Advice { rod, eccentric } = advise(standard, leads(standard, setting), limits)
  Setting { rod: setting.rod + rod, eccentric: turned(setting.eccentric, eccentric) }
}

test "from any setting at all, two rounds of advice pass the job" {
  job = each(Job.limp, Job.sluggard, Job.fresh, Job.contrary, Job.show)
  for setting in every_setting() {
    set = followed(followed(setting, job.limits), job.limits)
    expect judge(leads(standard, set), job.limits).passes
  }
}

test "a reversed eccentric goes back by the shorter way" {
  found = leads(standard, Setting { rod: -4, eccentric: 234 })
  expect advise(standard, found, Job.show.limits) == Advice { rod: 4, eccentric: -108 }
}

test "timing that's only just late still gets a degree" {
  (head, crank) = (Reading { gap: 39, is_opening: true }, Reading { gap: 45, is_opening: true })
  expect advise(standard, Leads { head, crank }, Job.show.limits)
    == Advice { rod: -1, eccentric: 1 }
}

test "readings with that same average are left alone if they pass" {
  lead = Reading { gap: 42, is_opening: true }
  expect advise(standard, Leads { head: lead, crank: lead }, Job.show.limits)
    == Advice { rod: 0, eccentric: 0 }
}

// Marks by eye can give any pair of readings, and not only those that a setting does.
test "late readings are always advanced, and early ones retarded" {
  limits = each(Job.limp, Job.fresh, Job.show).limits
  for head in -800..=400 by 7 {
    for crank in -800..=400 by 11 {
      found = Leads {
        head: Reading { gap: head, is_opening: true },
        crank: Reading { gap: crank, is_opening: true },
      }

      turn = advise(standard, found, limits).eccentric
      timing = timing_to_cure(found, limits)
      expect (turn > 0) == (timing == :late) and (turn < 0) == (timing == :early)
    }
  }
}
