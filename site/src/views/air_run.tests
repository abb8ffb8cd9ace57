import test_tabs { css, open_tab, wait }
import ../helpers {
  advance_eccentric, cure_the_limp, lengthen_rod, open_and_set, run_on_air, save_figures,
  small_figures, start_a_run, text, turn_to, wheel,
}

with test_tabs

// With the rod 0.8 mm short, the head port opens while sin > 1.7/5, and the other while sin >
// 3.3/5.
test "the engine runs by itself, and the debrief explains its limp" {
  tab = open_tab("/")
  start_a_run(tab)
  wait(2s)
  earlier = wheel(tab)
  wait(100ms)
  expect wheel(tab) != earlier and tab.is_disabled("Forward 1°")
  expect tab.count(css("#verdict")) == 0
  wait(8s)
  expect text(tab, "#verdict") == "Not set yet" and not tab.is_disabled("Forward 1°")
  expect text(tab, "#beat").starts_with(
    "It limps at 61 rpm. The head end takes air for 141° of each turn and the crank end for only 97°, "
      + "so the head end does 59% of the work."
  )
  expect text(tab, "#beat").ends_with("The wheel surges on one stroke and drags on the other.")
  expect text(tab, "#true-leads .danger") == "Head end 1.24 mm|Crank end −0.36 mm"
  expect text(tab, ".finding b") == "Openings: unequal|Timing: right"
  expect text(tab, "#finding-balance p")
    == "The head end has 1.60 mm more, where 0.10 mm is allowed. Lengthen the valve rod."
}

test "a cured engine passes" {
  tab = open_tab("/")
  cure_the_limp(tab)
  run_on_air(tab)
  expect text(tab, "#verdict") == "Passed at both ends"
  expect text(tab, "#beat") == "It runs at 68 rpm with an even beat."
  expect text(tab, ".finding.good b") == "Openings: equal|Timing: right"
}

test "one end inside the limits isn't a pass, and both faults are named" {
  tab = open_tab("/")
  tab.click("2. Set the valve")
  tab.click("Advance the eccentric 10°")
  run_on_air(tab)
  expect text(tab, "#verdict") == "Not set yet"
  expect text(tab, "#true-leads .success") == "Crank end 0.30 mm"
  expect text(tab, ".finding b") == "Openings: unequal|Timing: early"
  expect text(tab, "#finding-timing p").ends_with("Retard the eccentric.")
}

// 5 sin 26° - 2.5 is -0.31.
test "late timing isn't blamed on the rod" {
  tab = open_tab("/")
  cure_the_limp(tab)
  tab.click("Retard the eccentric 10°")
  run_on_air(tab)
  expect text(tab, ".finding b") == "Openings: equal|Timing: late"
  expect text(tab, "#finding-timing p")
    == "The leads average −0.31 mm, so the air comes too late. Advance the eccentric."
}

test "an engine that stalls is said to" {
  tab = open_tab("/")
  tab.click("2. Set the valve")
  advance_eccentric(tab, 50)
  start_a_run(tab)
  wait(5s)
  expect text(tab, "#beat").starts_with("It won't keep going.")
}

test "a pass doesn't outlive the setting that earned it" {
  tab = open_tab("/")
  cure_the_limp(tab)
  run_on_air(tab)
  tab.click("2. Set the valve")
  tab.click("Advance the eccentric 10°")
  tab.click("3. Run on air")
  expect tab.count(css("#verdict")) == 0
}

test "going back to the valve shuts off the air" {
  tab = open_tab("/")
  start_a_run(tab)
  wait(2s)
  tab.click("2. Set the valve")
  stopped_at = wheel(tab)
  wait(1s)
  expect wheel(tab) == stopped_at
}

// Three degrees short, the valve is 5 sin 33° - 2.5 + 0.8 open.
test "the debrief points out a careless mark, and judges by the true dead center" {
  tab = open_tab("/")
  turn_to(tab, 34)
  tab.click("Mark by eye")
  run_on_air(tab)
  expect text(tab, ".alert").starts_with(
    "Your head end mark is 3° short of dead center, so the gauge reads 1.02 mm there instead of 1.24 mm."
  )
  expect text(tab, "#true-leads .danger").starts_with("Head end 1.24 mm")
}

test "a rod that's too long is to be shortened" {
  tab = open_tab("/")
  tab.click("Fresh from the bench")
  run_on_air(tab)
  expect text(tab, "#finding-balance p")
    == "The crank end has 1.10 mm more, where 0.05 mm is allowed. Shorten the valve rod."
  expect tab.has_text(css("#beat"), "The crank end takes air for 135° of each turn")
}

// At 86° the valve is 5 sin(crank - 4°) + 0.8 along. The head port is open while that sine is over
// 1.7/5, and the other while it's under -3.3/5.
test "a limp that would outlast the rod's cure says so, and then is put down to the timing" {
  tab = open_tab("/")
  tab.click("2. Set the valve")
  advance_eccentric(tab, -40)
  run_on_air(tab)
  expect tab.has_text(
    css("#beat"),
    "The head end takes air for 141° of each turn and the crank end for only 97°",
  )
  expect text(tab, "#beat")
    .ends_with("But the timing is so far out that the rod alone won't give it an even beat.")
  expect text(tab, ".finding b") == "Openings: unequal|Timing: late"
  cure_the_limp(tab)
  run_on_air(tab)
  expect tab.has_text(
    css("#beat"),
    "The crank end does 56% of the work, and the valve rod isn't why.",
  )
  expect text(tab, ".finding b") == "Openings: equal|Timing: late"
}

// Each notch from the right length moves 0.05 mm of the 0.44 mm lead from one end to the other.
test "a pass is offered only when both leads are in range and close enough" {
  (notches, in_range, passes) = each(
    (-4, "Head end 0.64 mm", false),
    (-2, "Head end 0.54 mm|Crank end 0.34 mm", false),
    (-1, "Head end 0.49 mm|Crank end 0.39 mm", true),
    (1, "Head end 0.39 mm|Crank end 0.49 mm", true),
    (2, "Head end 0.34 mm|Crank end 0.54 mm", false),
    (4, "Crank end 0.64 mm", false),
  )

  tab = open_tab("/")
  cure_the_limp(tab)
  lengthen_rod(tab, notches)
  run_on_air(tab)
  expect text(tab, "#true-leads .success") == in_range
  expect text(tab, "#verdict") == if passes { "Passed at both ends" } else { "Not set yet" }
  expect tab.is_visible("Next engine") == passes and tab.is_visible("The limp, passed") == passes
  expect tab.is_visible("Back to the valve") != passes
  expect text(tab, ".finding.good b")
    == if passes { "Openings: equal|Timing: right" } else { "Timing: right" }
  expect text(tab, "#beat").ends_with("but both ends do nearly the same work.") != passes
}

test "an even beat with late timing isn't a pass" {
  tab = open_tab("/")
  tab.click("The sluggard")
  run_on_air(tab)
  expect text(tab, "#beat").ends_with("with an even beat. Wrong timing hurts both strokes alike.")
  expect text(tab, "#verdict") == "Not set yet"
    and text(tab, ".finding.good b") == "Openings: equal"
  expect tab.is_visible("Back to the valve") and not tab.is_visible("The sluggard, passed")
}

// Three degrees past, the crank port is 5 sin 39° - 2.5 - 0.8 open.
test "the debrief says which side of dead center a mark is" {
  tab = open_tab("/")
  turn_to(tab, 220)
  tab.click("Mark by eye")
  run_on_air(tab)
  expect text(tab, ".alert").starts_with(
    "Your crank end mark is 3° past dead center, so the gauge reads −0.15 mm there instead of −0.36 mm."
  )
}

fn wheel_as_a_run_starts(key: Str) -> Text {
  tab = open_tab("/")
  start_a_run(tab)
  tab.press(key)
  wheel(tab)
}

// The playback would put a turned wheel straight back, so the start of a run is tried too.
test "a key can't turn the wheel while the air is on" {
  expect wheel_as_a_run_starts("shift+left") == wheel_as_a_run_starts("x")
  tab = open_tab("/")
  start_a_run(tab)
  wait(2s)
  running_at = wheel(tab)
  tab.press("shift+right")
  expect wheel(tab) == running_at
  tab.click("Shut off the air")
  tab.press("shift+right")
  expect wheel(tab) != running_at
}

// At 130° with the rod 1.5 mm long, the wheel stops after two turns, and kicks back some 100°.
test "an engine that's seen to stop isn't said to run" {
  tab = open_tab("/")
  tab.click("The sluggard")
  tab.click("2. Set the valve")
  lengthen_rod(tab, 30)
  advance_eccentric(tab, 22)
  run_on_air(tab)
  expect text(tab, "#beat").starts_with("It won't keep going.")
}

// A reversed eccentric takes air for as many degrees as the first engine's, with the same rod.
test "an engine that limps backward has its limp explained" {
  tab = open_tab("/")
  tab.click("The contrary engine")
  tab.click("2. Set the valve")
  lengthen_rod(tab, -16)
  run_on_air(tab)
  expect text(tab, "#beat").starts_with(
    "It limps backward at 61 rpm. The head end takes air for 141° of each turn and the crank end "
      + "for only 97°, so the head end does 59% of the work."
  )
}

// With the rod 0.4 mm short and the eccentric 3° on, the head end's puff is 1.7 times the other's.
test "a big puff and a little one aren't called too alike to hear" {
  tab = open_tab("/")
  tab.click("2. Set the valve")
  lengthen_rod(tab, 8)
  advance_eccentric(tab, 3)
  run_on_air(tab)
  expect text(tab, "#beat").ends_with(
    "The openings differ, so one puff may be louder, but both ends do nearly the same work."
  )
}

// The contrary engine's eccentric is at 234°, and passes at 126° and 127°.
test "a reversed engine's leads are said to be closing, and the turn that's given cures it" {
  tab = open_tab("/")
  tab.click("The contrary engine")
  run_on_air(tab)
  expect text(tab, "#true-leads .danger") == "Head end 0.44 mm, closing|Crank end 0.44 mm, closing"
  expect text(tab, "#finding-timing p")
    .ends_with("Retard the eccentric by 108°, so that it leads the crank.")
  tab.click("Back to the valve")
  advance_eccentric(tab, each(-107, -108))
  run_on_air(tab)
  expect text(tab, "#verdict") == "Passed at both ends"
}

test "a reversed eccentric is sent the shorter way round" {
  tab = open_tab("/")
  tab.click("The contrary engine")
  tab.click("2. Set the valve")
  advance_eccentric(tab, 100)
  run_on_air(tab)
  expect tab.has_text(css("#finding-timing p"), "Advance the eccentric by 152°")
}

test "the small engine is passed by following the notebook, and its best setting is well set" {
  tab = open_and_set(small_figures)
  start_a_run(tab)
  wait(10s)
  expect text(tab, "#verdict") == "Passed at both ends" and tab.is_visible("My engine, passed")
  expect text(tab, "#true-leads .success") == "Head end 0.15 mm|Crank end 0.15 mm"
  expect tab.count(css(".alert")) == 0 and tab.count(css(".dead-port")) == 0
  expect text(tab, ".events td")
    .starts_with("Admission|4° before|4° before|4° before|Cut-off|127° after|127° after|127° after")
}

test "the small engine's two faults are named separately" {
  (notches, degrees, leads, findings, passes) = each(
    (0, -2, "0.08 mm|Crank end 0.08 mm", "equal|Timing: late", false),
    (0, -1, "0.12 mm|Crank end 0.12 mm", "equal|Timing: right", true),
    (0, 2, "0.23 mm|Crank end 0.23 mm", "equal|Timing: early", false),
    (6, 0, "−0.15 mm|Crank end 0.45 mm", "unequal|Timing: right", false),
  )

  tab = open_and_set(small_figures)
  lengthen_rod(tab, notches)
  advance_eccentric(tab, degrees)
  run_on_air(tab)
  expect text(tab, "#true-leads .badge") == "Head end {leads}"
  expect text(tab, ".finding b") == "Openings: {findings}"
  expect tab.is_visible("Passed at both ends") == passes
  expect tab.is_visible("My engine, passed") == passes
}

// The valve is at 2.38 sin(crank + 29°) - 1.5, so the head port exhausts from 111.9° round to
// 10.1°.
test "a port that never opens is said to, in place of its events" {
  tab = open_and_set(small_figures)
  lengthen_rod(tab, 30)
  run_on_air(tab)
  expect text(tab, ".dead-port")
    == "The head end's port never admits air, so it has no admission or cut-off."
  expect tab.texts(css(".events td")).chunks(4).map(row => Text(row[1]))
    == ["Never opens", "Never opens", "112° after", "11° after"]
  expect tab.count(css(".ring.head .admission")) == 0 and tab.count(css(".ring .admission")) == 1
}

test "an engine that stalls at a passing setting passes, and neither part is blamed" {
  tab = open_and_set("40 60 10 4 0 3 0.10 0.20")
  run_on_air(tab)
  expect text(tab, "#verdict") == "Passed at both ends" and tab.is_visible("My engine, passed")
  expect text(tab, "#beat").starts_with("It won't keep going.")
  expect tab.has_text(css("#beat"), stock_parts)
  expect text(tab, ".finding.good b") == "Openings: equal|Timing: right"
}

test "a reversed engine from a drawing is sent to its own best angle" {
  tab = open_and_set(small_figures)
  advance_eccentric(tab, 100)
  run_on_air(tab)
  expect tab.has_text(css("#finding-timing p"), "Retard the eccentric by 100°")
}

const stock_parts =
  "The pretend run uses a stock bore and flywheel, which may not suit this engine, "
    + "so the real one may run differently."

test "an engine that stalls or limps at the card's best passes, and its drawing isn't blamed" {
  (figures, beat) = each(
    (
      "19.05 44.45 4.76 1.60 0 1.60 0.10 0.20",
      "It won't keep going. The air doesn't carry the piston through both ends of its stroke.",
    ),
    ("16 32 4 1.00 0.12 1.20 0.16 0.22", "It limps at 30 rpm. The crank end does 54% of the work."),
  )

  tab = open_and_set(figures)
  run_on_air(tab)
  expect text(tab, "#verdict") == "Passed at both ends" and tab.is_visible("My engine, passed")
  expect text(tab, "#beat") == "{beat} {stock_parts}"
}

test "an engine that passes and stalls is sent to the card's best, if it runs evenly there" {
  tab = open_and_set(small_figures)
  tab.click("Figures and setting card")
  save_figures(tab, "19.05 44.45 4.76 1.00 0 1.60 0.10 1.10")
  tab.click("Go to the bench")
  advance_eccentric(tab, 28)
  run_on_air(tab)
  expect text(tab, "#verdict") == "Passed at both ends"
  expect text(tab, "#true-leads .success") == "Head end 1.00 mm|Crank end 1.00 mm"
  expect text(tab, "#beat")
    == "It won't keep going. The air doesn't carry the piston through both ends of its stroke. "
      + "It runs evenly at the card's best setting. To get there, retard the eccentric by 15°."
  tab.click("2. Set the valve")
  advance_eccentric(tab, -15)
  run_on_air(tab)
  expect text(tab, "#verdict") == "Passed at both ends"
  expect text(tab, "#true-leads .success") == "Head end 0.59 mm|Crank end 0.59 mm"
  expect text(tab, "#beat") == "It runs at 44 rpm with an even beat."
}

test "a limp that a short rod adds to is put down to it and the timing, and then to the timing" {
  tab = open_and_set(small_figures)
  lengthen_rod(tab, -5)
  advance_eccentric(tab, -24)
  run_on_air(tab)
  expect text(tab, "#beat").starts_with("It limps at 38 rpm.")
  expect text(tab, "#beat").ends_with(
    "the head end does 58% of the work. The valve rod has a part in that. "
      + "The wheel surges on one stroke and drags on the other. "
      + "But the timing is so far out that the rod alone won't give it an even beat."
  )
  tab.click("2. Set the valve")
  lengthen_rod(tab, 5)
  run_on_air(tab)
  expect text(tab, "#beat").ends_with(
    "The crank end does 55% of the work, and the valve rod isn't why. The connecting rod's slant "
      + "takes the piston away from the head end faster, so late air wastes more of that stroke."
  )
}

test "the rod's part is named on an engine that limps at the card's best too" {
  tab = open_and_set("19.05 44.45 4.76 0.40 0 0.80 0.10 0.20")
  lengthen_rod(tab, 7)
  advance_eccentric(tab, 10)
  run_on_air(tab)
  expect text(tab, "#beat")
    == "It limps at 22 rpm. The head end does 66% of the work. "
      + "The valve rod has a part in that, and so has the timing. {stock_parts}"
  tab.click("2. Set the valve")
  lengthen_rod(tab, -7)
  run_on_air(tab)
  expect text(tab, "#beat").contains("The crank end does 56% of the work.")
  expect text(tab, "#beat").ends_with(stock_parts) and not text(tab, "#beat").contains("valve rod")
}

// At 86° the crank end does 56% with a right rod.
test "a rod that's near enough to pass isn't cleared of a limp that it adds to" {
  tab = open_tab("/")
  cure_the_limp(tab)
  lengthen_rod(tab, 1)
  advance_eccentric(tab, -40)
  run_on_air(tab)
  expect text(tab, "#beat").contains(
    "The crank end does 57% of the work. The valve rod has a part in that, and so has the timing."
  )
  expect text(tab, "#beat").ends_with("so late air wastes more of that stroke.")
  expect text(tab, ".finding b") == "Openings: equal|Timing: late"
  expect text(tab, "#finding-balance p")
    == "They differ by 0.10 mm, where 0.10 mm is allowed. "
      + "The rod is near enough to pass, though it adds to the limp."
}

test "a rod that's out isn't blamed for a limp that early timing alone makes" {
  tab = open_and_set("19.05 44.45 4.76 0.40 0 0.80 0.10 0.20")
  lengthen_rod(tab, 1)
  advance_eccentric(tab, 12)
  run_on_air(tab)
  expect text(tab, "#beat")
    == "It limps at 29 rpm. The crank end does 54% of the work, and the valve rod isn't why. "
      + "The connecting rod's slant makes the two strokes differ, so wrong timing costs one more."
  expect text(tab, ".finding b") == "Openings: unequal|Timing: early"
}
