import test_tabs { BrowserTab, css, open_blank_tab, open_tab, wait }
import ./helpers {
  advance_eccentric, cure_the_limp, lengthen_rod, logbook_key, run_on_air, start_a_run, text,
}

import ./rules/jobs { stock_jobs }

with test_tabs

fn saved_text(tab: BrowserTab) -> Text? { tab.stored(:local, logbook_key) }

fn awards(tab: BrowserTab) -> List<Text> {
  stock_jobs.filter(job => tab.is_visible("{job.title()}, passed")).map(job => Text(job.name()))
}

fn open_with(logbook: Str) -> BrowserTab {
  tab = open_tab("/")
  tab.store(:local, logbook_key, logbook)
  tab.reload()
  tab
}

test "a passing run that's left for another engine is saved under the one that made it" {
  tab = open_tab("/")
  cure_the_limp(tab)
  start_a_run(tab)
  wait(2s)
  expect saved_text(tab) is none
  tab.click("The sluggard")
  wait(10s)
  expect saved_text(tab) == `{"passed":["limp"]}` and awards(tab) == ["limp"]
}

test "a right setting that's never run earns nothing, even after a run that failed" {
  tab = open_tab("/")
  run_on_air(tab)
  cure_the_limp(tab)
  tab.click("3. Run on air")
  tab.click("The sluggard")
  expect saved_text(tab) is none and awards(tab).is_empty()
}

// Two degrees on, the lead is 5 sin 38° - 2.5 = 0.58 mm. The first two jobs allow that.
test "each engine is held to its own job's limits" {
  tab = open_tab("/")
  cure_the_limp(tab)
  advance_eccentric(tab, 2)
  run_on_air(tab)
  expect text(tab, "#true-leads .success") == "Head end 0.58 mm|Crank end 0.58 mm"
  tab.click("Fresh from the bench")
  tab.click("2. Set the valve")
  lengthen_rod(tab, -11)
  advance_eccentric(tab, -9)
  run_on_air(tab)
  expect text(tab, "#true-leads .danger") == "Head end 0.58 mm|Crank end 0.58 mm"
  expect text(tab, "#verdict") == "Not set yet" and awards(tab) == ["limp"]
}

test "a pass is saved once, and a later failure doesn't take it away" {
  tab = open_tab("/")
  cure_the_limp(tab)
  for _ in 0..2 { run_on_air(tab) }
  tab.click("2. Set the valve")
  tab.click("Advance the eccentric 10°")
  run_on_air(tab)
  expect text(tab, "#verdict") == "Not set yet" and saved_text(tab) == `{"passed":["limp"]}`
}

test "two tabs that run at once each save their own pass" {
  (first, second) = (open_tab("/"), open_tab("/"))
  cure_the_limp(first)
  second.click("The sluggard")
  second.click("2. Set the valve")
  advance_eccentric(second, 20)
  start_a_run(first)
  start_a_run(second)
  wait(10s)
  expect awards(first) == ["limp", "sluggard"] and awards(second) == ["limp", "sluggard"]
}

test "a logbook that can't be read awards nothing, and doesn't stop a new pass" {
  tab = open_with(each("not JSON", `{"passed":7}`, `{"passed":["Limp","the limp",""]}`))
  expect awards(tab).is_empty() and text(tab, "#job-title") == "The limp"
  cure_the_limp(tab)
  run_on_air(tab)
  tab.reload()
  expect awards(tab) == ["limp"]
}

test "a visit begins at the first engine that hasn't passed, or else at show day" {
  expect text(open_with(`{"passed":["contrary","limp","sluggard"]}`), "#job-title")
    == "Fresh from the bench"
  tab = open_with(`{"passed":["limp","sluggard","fresh","contrary","show"]}`)
  expect text(tab, "#job-title") == "Show day" and awards(tab).size == 5
}
