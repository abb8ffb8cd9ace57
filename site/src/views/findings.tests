import ../rules/angle { every_angle, turned }
import ../rules/dimensions { standard }
import ../rules/jobs { Job }
import ../rules/linkage { Setting }

test "at every setting, the debrief owns up to a puff that's half as strong again as the other" {
  set_time_limit(120s)
  rod = each(-30..=30)
  for eccentric in every_angle {
    debrief = Debrief(Job.limp, Setting { rod, eccentric })
    if debrief.beat != :even { continue }
    way = if debrief.run.gait == :forward { 1 } else { -1 }
    puffs = End.all
      .flat_map(
        end => every_angle.filter_map(crank => debrief.puff(end, crank, turned(crank, way)))
      )
      .sorted_by(strength => strength)
    expect puffs.size == 2
    if puffs[1] > 1.5 * puffs[0] { expect beat_story(debrief).contains("louder") }
  }
}

test "the debrief names each port that never opens, and no other" {
  short = Dimensions { ..standard, eccentric_throw: 2_380, steam_lap: 1_000, exhaust_lap: 900 }
  expect dead_ports(short, Setting { rod: -30, eccentric: 119 }) == [
    "The head end's port never exhausts, so it has no release or compression.",
    "The crank end's port never admits air, so it has no admission or cut-off.",
  ]
  expect dead_ports(short, Setting { rod: -27, eccentric: 119 }).is_empty()
}
