import test_tabs { css, open_tab, wait }
import ../helpers {
  advance_eccentric, cure_the_limp, lengthen_rod, open_and_set, run_on_air, save_figures,
  small_figures, start_a_run, text,
}
import ../rules/angle { every_angle, turned }
import ../rules/helpers as sketches
import ../rules/jobs { Job }
import ../rules/linkage { Setting }
import ./findings { balance_finding }

fn story_of(figures: [Int], rod: Int, eccentric: Int) -> Text {
  beat_story(Debrief(:mine(sketches.drawing_of(figures)), Setting { rod, eccentric }))
}

// A stall, and an even beat

test "an engine that stalls is said to" with test_tabs {
  tab = open_tab("/")
  tab.click("2. Set the valve")
  advance_eccentric(tab, 50)
  start_a_run(tab)
  wait(5s)
  expect text(tab, "#beat").starts_with("It won't keep going.")
}

// At 130° with the rod 1.5 mm long, the wheel stops after two turns, and kicks back some 100°.
test "an engine that's seen to stop isn't said to run" with test_tabs {
  tab = open_tab("/")
  tab.click("The sluggard")
  tab.click("2. Set the valve")
  lengthen_rod(tab, 30)
  advance_eccentric(tab, 22)
  run_on_air(tab)
  expect text(tab, "#beat").starts_with("It won't keep going.")
}

// With the rod 0.4 mm short and the eccentric 3° on, the head end's puff is 1.7 times the other's.
test "a big puff and a little one aren't called too alike to hear" with test_tabs {
  tab = open_tab("/")
  tab.click("2. Set the valve")
  lengthen_rod(tab, 8)
  advance_eccentric(tab, 3)
  run_on_air(tab)
  expect text(tab, "#beat").ends_with(
    "The openings differ, so one puff may be louder, but both ends do nearly the same work."
  )
}

test "at every setting, the debrief owns up to a puff that's half as strong again as the other" {
  set_time_limit(120s)
  rod = each(-30..=30)
  for eccentric in every_angle {
    debrief = Debrief(Job.limp, Setting { rod, eccentric })
    if debrief.beat != :even { continue }
    way = if debrief.run.gait == :forward { 1 } else { -1 }
    puffs = End.all
      .flat_map(
        end => every_angle.filter_map(crank => debrief.puff(end, crank, turned(crank, way)))
      )
      .sorted_by(strength => strength)
    expect puffs.size == 2
    if puffs[1] > 1.5 * puffs[0] { expect beat_story(debrief).contains("louder") }
  }
}

// What a limp is put down to

// A reversed eccentric takes air for as many degrees as the first engine's, with the same rod.
test "an engine that limps backward has its limp explained" with test_tabs {
  tab = open_tab("/")
  tab.click("The contrary engine")
  tab.click("2. Set the valve")
  lengthen_rod(tab, -16)
  run_on_air(tab)
  expect text(tab, "#beat").starts_with(
    "It limps backward at 61 rpm. The head end takes air for 141° of each turn and the crank end "
      + "for only 97°, so the head end does 59% of the work."
  )
}

// At 86° the valve is 5 sin(crank - 4°) + 0.8 along. The head port is open while that sine is over
// 1.7/5, and the other while it's under -3.3/5.
test "a limp that would outlast the rod's cure says so, and then is put down to the timing"
    with test_tabs {
  tab = open_tab("/")
  tab.click("2. Set the valve")
  advance_eccentric(tab, -40)
  run_on_air(tab)
  expect tab.has_text(
    css("#beat"),
    "The head end takes air for 141° of each turn and the crank end for only 97°",
  )
  expect text(tab, "#beat")
    .ends_with("But the timing is so far out that the rod alone won't give it an even beat.")
  expect text(tab, ".finding b") == "Openings: unequal|Timing: late"
  cure_the_limp(tab)
  run_on_air(tab)
  expect tab.has_text(
    css("#beat"),
    "The crank end does 56% of the work, and the valve rod isn't why.",
  )
  expect text(tab, ".finding b") == "Openings: equal|Timing: late"
}

test "a limp that a short rod adds to is put down to it and the timing, and then to the timing"
    with test_tabs {
  tab = open_and_set(small_figures)
  lengthen_rod(tab, -5)
  advance_eccentric(tab, -24)
  run_on_air(tab)
  expect text(tab, "#beat").starts_with("It limps at 38 rpm.")
  expect text(tab, "#beat").ends_with(
    "the head end does 58% of the work. The valve rod has a part in that. "
      + "The wheel surges on one stroke and drags on the other. "
      + "But the timing is so far out that the rod alone won't give it an even beat."
  )
  tab.click("2. Set the valve")
  lengthen_rod(tab, 5)
  run_on_air(tab)
  expect text(tab, "#beat").ends_with(
    "The crank end does 55% of the work, and the valve rod isn't why. The connecting rod's slant "
      + "takes the piston away from the head end faster, so late air wastes more of that stroke."
  )
}

test "a rod that's out isn't blamed for a limp that early timing alone makes" with test_tabs {
  tab = open_and_set("19.05 44.45 4.76 0.40 0 0.80 0.10 0.20")
  lengthen_rod(tab, 1)
  advance_eccentric(tab, 12)
  run_on_air(tab)
  expect text(tab, "#beat")
    == "It limps at 29 rpm. The crank end does 54% of the work, and the valve rod isn't why. "
      + "The connecting rod's slant makes the two strokes differ, so wrong timing costs one more."
  expect text(tab, ".finding b") == "Openings: unequal|Timing: early"
}

// At 86° the crank end does 56% with a right rod.
test "a rod that's near enough to pass isn't cleared of a limp that it adds to" with test_tabs {
  tab = open_tab("/")
  cure_the_limp(tab)
  lengthen_rod(tab, 1)
  advance_eccentric(tab, -40)
  run_on_air(tab)
  expect text(tab, "#beat").contains(
    "The crank end does 57% of the work. The valve rod has a part in that, and so has the timing."
  )
  expect text(tab, "#beat").ends_with("so late air wastes more of that stroke.")
  expect text(tab, ".finding b") == "Openings: equal|Timing: late"
  expect text(tab, "#finding-balance p")
    == "They differ by 0.10 mm, where 0.10 mm is allowed. "
      + "The rod is near enough to pass, though it adds to the limp."
}

// With no laps, the long rod gives the crank end more air, but chokes its exhaust.
test "a limp that favors the end with less air isn't said to come from more" {
  expect story_of([1000, 5000, 400, 0, 0, 200, 0, 5], 12, 103)
    .contains("The head end does 69% of the work, because the valve rod is out.")
}

test "such a limp that a right rod wouldn't cure is put down to the timing too" {
  expect story_of([7903, 37855, 1454, 71, 6, 83, 1, 27], 7, 227)
    == "It limps backward at 28 rpm. The head end does 57% of the work, because the valve rod is out. "
      + "That makes the exhaust unequal, as well as the air going in. "
      + "But the timing is so far out that the rod alone won't give it an even beat."
}

fn expect_the_rod_named(job: Job, eccentric: Int) {
  righted = Debrief(job, Setting { rod: 0, eccentric })
  if righted.beat == :stalled { return }
  for rod in [-12, -5, -1, 1, 2, 7] {
    debrief = Debrief(job, Setting { rod, eccentric })
    :limp(strong, _) = debrief.beat else continue
    if righted.run.share(strong) >= debrief.run.share(strong) { continue }
    story = beat_story(debrief)
    expect story.contains("valve rod has a part") or story.contains("because the valve rod is out")
    expect not story.contains("isn't why")
    expect not balance_finding(debrief).1.contains("The rod is right")
  }
}

test "on the five engines, the words name a rod that adds to a limp" {
  job = each(Job.limp, Job.show)
  for eccentric in 0..360 by 3 { expect_the_rod_named(job, eccentric) }
}

test "on any drawing, the words name a rod that adds to a limp" (brief: sketches.Brief) {
  drawing = brief.drawing()
  for turn in [-24, -8, 0, 10] { expect_the_rod_named(:mine(drawing), drawing.best() + turn) }
}

// The card's best setting, and the stock bore and flywheel

const stock_words =
  "The pretend run uses a stock bore and flywheel, which may not suit this engine, "
    + "so the real one may run differently."

test "an engine that stalls at a passing setting passes, and neither part is blamed"
    with test_tabs {
  tab = open_and_set("40 60 10 4 0 3 0.10 0.20")
  run_on_air(tab)
  expect text(tab, "#verdict") == "Passed at both ends" and tab.is_visible("My engine, passed")
  expect text(tab, "#beat").starts_with("It won't keep going.")
  expect tab.has_text(css("#beat"), stock_words)
  expect text(tab, ".finding.good b") == "Openings: equal|Timing: right"
}

test "an engine that stalls or limps at the card's best passes, and its drawing isn't blamed"
    with test_tabs {
  (figures, beat) = each(
    (
      "19.05 44.45 4.76 1.60 0 1.60 0.10 0.20",
      "It won't keep going. The air doesn't carry the piston through both ends of its stroke.",
    ),
    ("16 32 4 1.00 0.12 1.20 0.16 0.22", "It limps at 30 rpm. The crank end does 54% of the work."),
  )

  tab = open_and_set(figures)
  run_on_air(tab)
  expect text(tab, "#verdict") == "Passed at both ends" and tab.is_visible("My engine, passed")
  expect text(tab, "#beat") == "{beat} {stock_words}"
}

test "an engine that passes and stalls is sent to the card's best, if it runs evenly there"
    with test_tabs {
  tab = open_and_set(small_figures)
  tab.click("Figures and setting card")
  save_figures(tab, "19.05 44.45 4.76 1.00 0 1.60 0.10 1.10")
  tab.click("Go to the bench")
  advance_eccentric(tab, 28)
  run_on_air(tab)
  expect text(tab, "#verdict") == "Passed at both ends"
  expect text(tab, "#true-leads .success") == "Head end 1.00 mm|Crank end 1.00 mm"
  expect text(tab, "#beat")
    == "It won't keep going. The air doesn't carry the piston through both ends of its stroke. "
      + "It runs evenly at the card's best setting. To get there, retard the eccentric by 15°."
  tab.click("2. Set the valve")
  advance_eccentric(tab, -15)
  run_on_air(tab)
  expect text(tab, "#verdict") == "Passed at both ends"
  expect text(tab, "#true-leads .success") == "Head end 0.59 mm|Crank end 0.59 mm"
  expect text(tab, "#beat") == "It runs at 44 rpm with an even beat."
}

test "the rod's part is named on an engine that limps at the card's best too" with test_tabs {
  tab = open_and_set("19.05 44.45 4.76 0.40 0 0.80 0.10 0.20")
  lengthen_rod(tab, 7)
  advance_eccentric(tab, 10)
  run_on_air(tab)
  expect text(tab, "#beat")
    == "It limps at 22 rpm. The head end does 66% of the work. "
      + "The valve rod has a part in that, and so has the timing. {stock_words}"
  tab.click("2. Set the valve")
  lengthen_rod(tab, -7)
  run_on_air(tab)
  expect text(tab, "#beat").contains("The crank end does 56% of the work.")
  expect text(tab, "#beat").ends_with(stock_words) and not text(tab, "#beat").contains("valve rod")
}

test "a stall or a limp at a passing setting may be down to the stock bore and flywheel" {
  stall = story_of([4000, 6000, 1000, 400, 0, 300, 10, 20], 0, 146)
  expect stall.starts_with("It won't keep going.") and stall.ends_with(stock_words)
  limp = story_of([4000, 6000, 400, 50, 0, 300, 0, 20], 0, 107)
  expect limp.starts_with("It limps at 47 rpm. The crank end does 54%")
    and limp.ends_with(stock_words)
}

test "at any drawing's passing settings, the beat is even or its best setting is tried" (
  brief: sketches.Brief,
) {
  drawing = brief.drawing()
  is_best_even = Debrief(:mine(drawing), drawing.well_set()).beat == :even
  for eccentric in drawing.passing_angles() {
    debrief = Debrief(:mine(drawing), Setting { rod: 0, eccentric })
    to_best = "the eccentric by {(drawing.best() - eccentric).abs()}°."
    otherwise: Str = if is_best_even { to_best } else { stock_words }
    ending = if debrief.beat == :even { "with an even beat." } else { otherwise }
    expect debrief.verdict.passes and beat_story(debrief).ends_with(ending)
  }
}

// The turn of the eccentric that a story gives, where forward is positive.
fn turn_in(story: Str) -> Int? {
  (before, after) = story.cut_text(" the eccentric by ")
  degrees = try (try after).cut_text("°").0.to_int()
  if before.ends_with("retard") { -degrees } else { degrees }
}

test "no drawing is blamed, and what's said of its best setting is true" (brief: sketches.Brief) {
  drawing = brief.drawing()
  (job, best, passing) = (Job.mine(drawing), drawing.best(), drawing.passing_angles())
  is_best_even = Debrief(job, job.well_set()).beat == :even
  for rod in [0, -4, 9] {
    for eccentric in [passing[0], best, passing[passing.size - 1], best - 20, best + 10] {
      debrief = Debrief(job, Setting { rod, eccentric })
      story = beat_story(debrief)
      expect not story.contains("drawing") and not story.contains("proportions")

      has_stock_parts = story.contains("stock bore and flywheel")
      if has_stock_parts { expect not is_best_even }
      if turn_in(story) is some(turn) {
        expect is_best_even and turn != 0 and turned(eccentric, turn) == best
        expect story.contains("put the rod right") == (rod != 0)
      }

      // An engine that passes and doesn't run evenly is always told one or the other.
      if debrief.verdict.passes {
        expect (has_stock_parts or turn_in(story) is not none) == (debrief.beat != :even)
      }
    }
  }
}
