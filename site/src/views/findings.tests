import ../rules/angle { every_angle, turned }
import ../rules/dimensions { standard }
import ../rules/helpers { Brief, drawing_of }
import ../rules/jobs { Job }
import ../rules/linkage { Setting }

test "at every setting, the debrief owns up to a puff that's half as strong again as the other" {
  set_time_limit(120s)
  rod = each(-30..=30)
  for eccentric in every_angle {
    debrief = Debrief(Job.limp, Setting { rod, eccentric })
    if debrief.beat != :even { continue }
    way = if debrief.run.gait == :forward { 1 } else { -1 }
    puffs = End.all
      .flat_map(
        end => every_angle.filter_map(crank => debrief.puff(end, crank, turned(crank, way)))
      )
      .sorted_by(strength => strength)
    expect puffs.size == 2
    if puffs[1] > 1.5 * puffs[0] { expect beat_story(debrief).contains("louder") }
  }
}

test "the debrief names each port that never opens, and no other" {
  short = Dimensions { ..standard, eccentric_throw: 2_380, steam_lap: 1_000, exhaust_lap: 900 }
  expect dead_ports(short, Setting { rod: -30, eccentric: 119 }) == [
    "The head end's port never exhausts, so it has no release or compression.",
    "The crank end's port never admits air, so it has no admission or cut-off.",
  ]
  expect dead_ports(short, Setting { rod: -27, eccentric: 119 }).is_empty()
}

fn story_of(figures: [Int], rod: Int, eccentric: Int) -> Text {
  beat_story(Debrief(:mine(drawing_of(figures)), Setting { rod, eccentric }))
}

test "a stall or a limp at a passing setting may be down to the stock bore and flywheel" {
  stall = story_of([4000, 6000, 1000, 400, 0, 300, 10, 20], 0, 146)
  expect stall.starts_with("It won't keep going.") and stall.ends_with(stock_parts)
  limp = story_of([4000, 6000, 400, 50, 0, 300, 0, 20], 0, 107)
  expect limp.starts_with("It limps at 47 rpm. The crank end does 54%")
    and limp.ends_with(stock_parts)
}

// With no laps, the long rod gives the crank end more air, but chokes its exhaust.
test "a limp that favors the end with less air isn't said to come from more" {
  expect story_of([1000, 5000, 400, 0, 0, 200, 0, 5], 12, 103)
    .contains("The head end does 69% of the work, because the valve rod is out.")
}

test "such a limp that a right rod wouldn't cure is put down to the timing too" {
  expect story_of([7903, 37855, 1454, 71, 6, 83, 1, 27], 7, 227)
    == "It limps backward at 28 rpm. The head end does 57% of the work, because the valve rod is out. "
      + "That makes the exhaust unequal, as well as the air going in. "
      + "But the timing is so far out that the rod alone won't give it an even beat."
}

test "at any drawing's passing settings, the beat is even or its best setting is tried" (
  brief: Brief,
) {
  drawing = brief.drawing()
  is_best_even = Debrief(:mine(drawing), drawing.well_set()).beat == :even
  for eccentric in drawing.passing_angles() {
    debrief = Debrief(:mine(drawing), Setting { rod: 0, eccentric })
    to_best = "the eccentric by {(drawing.best() - eccentric).abs()}°."
    otherwise: Str = if is_best_even { to_best } else { stock_parts }
    ending = if debrief.beat == :even { "with an even beat." } else { otherwise }
    expect debrief.verdict.passes and beat_story(debrief).ends_with(ending)
  }
}

// The turn of the eccentric that a story gives, where forward is positive.
fn turn_in(story: Str) -> Int? {
  (before, after) = story.cut_text(" the eccentric by ")
  degrees = try (try after).cut_text("°").0.to_int()
  if before.ends_with("retard") { -degrees } else { degrees }
}

test "no drawing is blamed, and what's said of its best setting is true" (brief: Brief) {
  drawing = brief.drawing()
  (job, best, passing) = (Job.mine(drawing), drawing.best(), drawing.passing_angles())
  is_best_even = Debrief(job, job.well_set()).beat == :even
  for rod in [0, -4, 9] {
    for eccentric in [passing[0], best, passing[passing.size - 1], best - 20, best + 10] {
      debrief = Debrief(job, Setting { rod, eccentric })
      story = beat_story(debrief)
      expect not story.contains("drawing") and not story.contains("proportions")

      has_stock_parts = story.contains("stock bore and flywheel")
      if has_stock_parts { expect not is_best_even }
      if turn_in(story) is some(turn) {
        expect is_best_even and turn != 0 and turned(eccentric, turn) == best
        expect story.contains("put the rod right") == (rod != 0)
      }

      // An engine that passes and doesn't run evenly is always told one or the other.
      if debrief.verdict.passes {
        expect (has_stock_parts or turn_in(story) is not none) == (debrief.beat != :even)
      }
    }
  }
}

fn expect_the_rod_named(job: Job, eccentric: Int) {
  righted = Debrief(job, Setting { rod: 0, eccentric })
  if righted.beat == :stalled { return }
  for rod in [-12, -5, -1, 1, 2, 7] {
    debrief = Debrief(job, Setting { rod, eccentric })
    :limp(strong, _) = debrief.beat else continue
    if righted.run.share(strong) >= debrief.run.share(strong) { continue }
    story = beat_story(debrief)
    expect story.contains("valve rod has a part") or story.contains("because the valve rod is out")
    expect not story.contains("isn't why")
    expect not balance_finding(debrief).1.contains("The rod is right")
  }
}

test "on the five engines, the words name a rod that adds to a limp" {
  job = each(Job.limp, Job.show)
  for eccentric in 0..360 by 3 { expect_the_rod_named(job, eccentric) }
}

test "on any drawing, the words name a rod that adds to a limp" (brief: Brief) {
  drawing = brief.drawing()
  for turn in [-24, -8, 0, 10] { expect_the_rod_named(:mine(drawing), drawing.best() + turn) }
}
