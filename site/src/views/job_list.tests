import test_tabs { BrowserTab, css, open_tab, wait }
import ../helpers {
  advance_eccentric, cure_the_limp, measure_both_ends, no_work, open_and_measure, run_on_air,
  scribe_both_ends, set_the_engine, start_a_run, start_over, text, wheel,
}

with test_tabs

test "a pass is remembered, and the next visit begins at the next engine" {
  tab = open_tab("/")
  run_on_air(tab)
  expect not tab.is_visible("The limp, passed")
  cure_the_limp(tab)
  start_a_run(tab)
  wait(10s)
  expect tab.is_visible("The limp, passed")
  tab.reload()
  expect tab.is_visible("The limp, passed") and text(tab, "#job-title") == "The sluggard"
}

// Its eccentric is 18° late, so the lead is 5 sin 18° - 2.5.
test "the sluggard is cured by the eccentric alone" {
  tab = open_tab("/")
  cure_the_limp(tab)
  run_on_air(tab)
  tab.click("Next engine")
  scribe_both_ends(tab, 292)
  tab.click("Next: set the valve")
  measure_both_ends(tab)
  expect text(tab, ".lead b") == "−0.95 mm|−0.95 mm"
  advance_eccentric(tab, 20)
  run_on_air(tab)
  expect text(tab, "#verdict") == "Passed at both ends"
}

test "the contrary engine has the right gaps, and runs backward until its eccentric is swung" {
  tab = open_tab("/")
  tab.click("The contrary engine")
  scribe_both_ends(tab, 71)
  tab.click("Next: set the valve")
  measure_both_ends(tab)
  expect text(tab, ".lead b") == "0.44 mm|0.44 mm"
  expect text(tab, ".lead .danger") == "Moving to close|Moving to close"
  run_on_air(tab)
  expect text(tab, "#beat") == "It runs backward, at 68 rpm."
  expect text(tab, ".finding b") == "Openings: equal|Timing: reversed"
  tab.click("Back to the valve")
  advance_eccentric(tab, -108)
  run_on_air(tab)
  expect text(tab, "#verdict") == "Passed at both ends"
}

test "an engine that's put back on the shelf keeps its marks and readings" {
  tab = open_and_measure()
  tab.click("Show day")
  expect text(tab, ".marks li") == no_work.marks
  tab.click("The limp")
  expect text(tab, ".lead b") == "1.24 mm|−0.36 mm"
}

test "changing engines during a run stops it, and its debrief doesn't follow" {
  tab = open_tab("/")
  start_a_run(tab)
  wait(2s)
  tab.click("The sluggard")
  wait(10s)
  expect wheel(tab) == "172°"
  tab.click("3. Run on air")
  expect tab.count(css("#verdict")) == 0
}

test "one engine's pass isn't shown for another that's set the same way" {
  tab = open_tab("/")
  cure_the_limp(tab)
  run_on_air(tab)
  tab.click("The sluggard")
  tab.click("2. Set the valve")
  advance_eccentric(tab, 18)
  tab.click("3. Run on air")
  expect tab.count(css("#verdict")) == 0 and tab.is_visible("The sluggard")
}

test "starting over asks first" {
  tab = open_and_measure()
  tab.click("Start this job over")
  tab.press("escape")
  expect text(tab, ".lead b") == "1.24 mm|−0.36 mm"
  start_over(tab)
  expect text(tab, ".marks li") == no_work.marks
}

test "show day can be passed from the notebook's advice, and then brings another engine" {
  tab = open_tab("/")
  tab.click("Show day")
  set_the_engine(tab)
  run_on_air(tab)
  expect text(tab, "#verdict") == "Passed at both ends"
  tab.click("Another engine")
  run_on_air(tab)
  expect text(tab, "#verdict") == "Not set yet" and tab.is_visible("Show day, passed")
}

test "an engine that has only been turned is the same one, where it was left, when it's taken back" {
  tab = open_tab("/")
  tab.click("Show day")
  tab.click("Forward 10°")
  left_at = (wheel(tab), text(tab, "#rule-reading"))
  tab.click("The limp")
  tab.click("Show day")
  expect (wheel(tab), text(tab, "#rule-reading")) == left_at
}
