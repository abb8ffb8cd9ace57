// The run itself, and its verdict. The debrief's words are tested in beat.tests and findings.tests.
import test_tabs { css, open_tab, wait }
import ../helpers {
  cure_the_limp, lengthen_rod, open_and_set, run_on_air, small_figures, start_a_run, text, wheel,
}

with test_tabs

// The run

// With the rod 0.8 mm short, the head port opens while sin > 1.7/5, and the other while sin >
// 3.3/5.
test "the engine runs by itself, and the debrief explains its limp" {
  tab = open_tab("/")
  start_a_run(tab)
  wait(2s)
  earlier = wheel(tab)
  wait(100ms)
  expect wheel(tab) != earlier and tab.is_disabled("Forward 1°")
  expect tab.count(css("#verdict")) == 0
  wait(8s)
  expect text(tab, "#verdict") == "Not set yet" and not tab.is_disabled("Forward 1°")
  expect text(tab, "#beat").starts_with(
    "It limps at 61 rpm. The head end takes air for 141° of each turn and the crank end for only 97°, "
      + "so the head end does 59% of the work."
  )
  expect text(tab, "#beat").ends_with("The wheel surges on one stroke and drags on the other.")
  expect text(tab, "#true-leads .danger") == "Head end 1.24 mm|Crank end −0.36 mm"
  expect text(tab, ".finding b") == "Openings: unequal|Timing: right"
  expect text(tab, "#finding-balance p")
    == "The head end has 1.60 mm more, where 0.10 mm is allowed. Lengthen the valve rod."
}

test "going back to the valve shuts off the air" {
  tab = open_tab("/")
  start_a_run(tab)
  wait(2s)
  tab.click("2. Set the valve")
  stopped_at = wheel(tab)
  wait(1s)
  expect wheel(tab) == stopped_at
}

fn wheel_as_a_run_starts(key: Str) -> Text {
  tab = open_tab("/")
  start_a_run(tab)
  tab.press(key)
  wheel(tab)
}

// The playback would put a turned wheel straight back, so the start of a run is tried too.
test "a key can't turn the wheel while the air is on" {
  expect wheel_as_a_run_starts("shift+left") == wheel_as_a_run_starts("x")
  tab = open_tab("/")
  start_a_run(tab)
  wait(2s)
  running_at = wheel(tab)
  tab.press("shift+right")
  expect wheel(tab) == running_at
  tab.click("Shut off the air")
  tab.press("shift+right")
  expect wheel(tab) != running_at
}

// The verdict

test "a cured engine passes" {
  tab = open_tab("/")
  cure_the_limp(tab)
  run_on_air(tab)
  expect text(tab, "#verdict") == "Passed at both ends"
  expect text(tab, "#beat") == "It runs at 68 rpm with an even beat."
  expect text(tab, ".finding.good b") == "Openings: equal|Timing: right"
}

test "the small engine is passed by following the notebook, and its best setting is well set" {
  tab = open_and_set(small_figures)
  start_a_run(tab)
  wait(10s)
  expect text(tab, "#verdict") == "Passed at both ends" and tab.is_visible("My engine, passed")
  expect text(tab, "#true-leads .success") == "Head end 0.15 mm|Crank end 0.15 mm"
  expect tab.count(css(".alert")) == 0 and tab.count(css(".dead-port")) == 0
  expect text(tab, ".events td")
    .starts_with("Admission|4° before|4° before|4° before|Cut-off|127° after|127° after|127° after")
}

test "one end inside the limits isn't a pass, and both faults are named" {
  tab = open_tab("/")
  tab.click("2. Set the valve")
  tab.click("Advance the eccentric 10°")
  run_on_air(tab)
  expect text(tab, "#verdict") == "Not set yet"
  expect text(tab, "#true-leads .success") == "Crank end 0.30 mm"
  expect text(tab, ".finding b") == "Openings: unequal|Timing: early"
  expect text(tab, "#finding-timing p").ends_with("Retard the eccentric.")
}

test "an even beat with late timing isn't a pass" {
  tab = open_tab("/")
  tab.click("The sluggard")
  run_on_air(tab)
  expect text(tab, "#beat").ends_with("with an even beat. Wrong timing hurts both strokes alike.")
  expect text(tab, "#verdict") == "Not set yet"
    and text(tab, ".finding.good b") == "Openings: equal"
  expect tab.is_visible("Back to the valve") and not tab.is_visible("The sluggard, passed")
}

// Each notch from the right length moves 0.05 mm of the 0.44 mm lead from one end to the other.
test "a pass is offered only when both leads are in range and close enough" {
  (notches, in_range, passes) = each(
    (-4, "Head end 0.64 mm", false),
    (-2, "Head end 0.54 mm|Crank end 0.34 mm", false),
    (-1, "Head end 0.49 mm|Crank end 0.39 mm", true),
    (1, "Head end 0.39 mm|Crank end 0.49 mm", true),
    (2, "Head end 0.34 mm|Crank end 0.54 mm", false),
    (4, "Crank end 0.64 mm", false),
  )

  tab = open_tab("/")
  cure_the_limp(tab)
  lengthen_rod(tab, notches)
  run_on_air(tab)
  expect text(tab, "#true-leads .success") == in_range
  expect text(tab, "#verdict") == if passes { "Passed at both ends" } else { "Not set yet" }
  expect tab.is_visible("Next engine") == passes and tab.is_visible("The limp, passed") == passes
  expect tab.is_visible("Back to the valve") != passes
  expect text(tab, ".finding.good b")
    == if passes { "Openings: equal|Timing: right" } else { "Timing: right" }
  expect text(tab, "#beat").ends_with("but both ends do nearly the same work.") != passes
}

test "a pass doesn't outlive the setting that earned it" {
  tab = open_tab("/")
  cure_the_limp(tab)
  run_on_air(tab)
  tab.click("2. Set the valve")
  tab.click("Advance the eccentric 10°")
  tab.click("3. Run on air")
  expect tab.count(css("#verdict")) == 0
}
