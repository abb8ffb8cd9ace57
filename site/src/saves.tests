import test_tabs { BrowserTab, css, open_tab, wait }
import ./helpers {
  Work, advance_eccentric, change_leads, cure_the_limp, lengthen_rod, logbook_key, no_work,
  open_and_measure, open_and_set, own_key, range, run_on_air, save_figures, set_the_engine,
  shelf_key, small_figures, start_a_run, text, wheel, work_on,
}
import ./rules/jobs { stock_jobs }

with test_tabs

fn saved_text(tab: BrowserTab) -> Text? { tab.stored(:local, logbook_key) }

fn awards(tab: BrowserTab) -> List<Text> {
  stock_jobs.filter(job => tab.is_visible("{job.title()}, passed")).map(job => Text(job.name()))
}

fn open_with(key: Str, saved: Str) -> BrowserTab {
  tab = open_tab("/")
  tab.store(:local, key, saved)
  tab.reload()
  tab
}

// Passes

test "a passing run that's left for another engine is saved under the one that made it" {
  tab = open_tab("/")
  cure_the_limp(tab)
  start_a_run(tab)
  wait(2s)
  expect saved_text(tab) is none
  tab.click("The sluggard")
  wait(10s)
  expect saved_text(tab) == `{"passed":["limp"]}` and awards(tab) == ["limp"]
}

test "a right setting that's never run earns nothing, even after a run that failed" {
  tab = open_tab("/")
  run_on_air(tab)
  cure_the_limp(tab)
  tab.click("3. Run on air")
  tab.click("The sluggard")
  expect saved_text(tab) is none and awards(tab).is_empty()
}

// Two degrees on, the lead is 5 sin 38° - 2.5 = 0.58 mm. The first two jobs allow that.
test "each engine is held to its own job's limits" {
  tab = open_tab("/")
  cure_the_limp(tab)
  advance_eccentric(tab, 2)
  run_on_air(tab)
  expect text(tab, "#true-leads .success") == "Head end 0.58 mm|Crank end 0.58 mm"
  tab.click("Fresh from the bench")
  tab.click("2. Set the valve")
  lengthen_rod(tab, -11)
  advance_eccentric(tab, -9)
  run_on_air(tab)
  expect text(tab, "#true-leads .danger") == "Head end 0.58 mm|Crank end 0.58 mm"
  expect text(tab, "#verdict") == "Not set yet" and awards(tab) == ["limp"]
}

test "a pass is saved once, and a later failure doesn't take it away" {
  tab = open_tab("/")
  cure_the_limp(tab)
  for _ in 0..2 { run_on_air(tab) }
  tab.click("2. Set the valve")
  tab.click("Advance the eccentric 10°")
  run_on_air(tab)
  expect text(tab, "#verdict") == "Not set yet" and saved_text(tab) == `{"passed":["limp"]}`
}

test "two tabs that run at once each save their own pass" {
  (first, second) = (open_tab("/"), open_tab("/"))
  cure_the_limp(first)
  second.click("The sluggard")
  second.click("2. Set the valve")
  advance_eccentric(second, 20)
  start_a_run(first)
  start_a_run(second)
  wait(10s)
  expect awards(first) == ["limp", "sluggard"] and awards(second) == ["limp", "sluggard"]
}

test "a visit begins at the first engine that hasn't passed, or else at show day" {
  expect text(open_with(logbook_key, `{"passed":["contrary","limp","sluggard"]}`), "#job-title")
    == "Fresh from the bench"
  tab = open_with(logbook_key, `{"passed":["limp","sluggard","fresh","contrary","show"]}`)
  expect text(tab, "#job-title") == "Show day" and awards(tab).size == 5
}

// Work

test "marks, readings and adjustments outlast a reload" {
  tab = open_and_measure()
  cure_the_limp(tab)
  tab.reload()
  expect text(tab, ".notebook td") == "0.00 mm|0°|1.24 mm|−0.36 mm"
  expect text(tab, "#rod-change") == "+0.80 mm"
  tab.click("1. Find the ends")
  expect text(tab, ".marks li") == "Head end: 37°, scribed|Crank end: 217°, scribed"
}

test "show day's engine is the same one after a reload" {
  tab = open_tab("/")
  tab.click("Show day")
  tab.click("2. Set the valve")
  tab.click("Advance the eccentric 1°")
  run_on_air(tab)
  before = (wheel(tab), text(tab, "#true-leads"))
  tab.reload()
  tab.click("Show day")
  run_on_air(tab)
  expect (wheel(tab), text(tab, "#true-leads")) == before
}

// Storage that's full, cleared or damaged

test "with no room to save, the page says so, and keeps each engine's work for the visit" {
  tab = open_tab("/")
  tab.set_storage_full(true)
  cure_the_limp(tab)
  expect tab.has_text(css("body"), "couldn't be saved")
  tab.click("The sluggard")
  tab.click("2. Set the valve")
  tab.click("Advance the eccentric 10°")
  expect work_on(tab, "The limp").adjustments == "+0.80 mm|0°"
  expect work_on(tab, "The sluggard").adjustments == "0.00 mm|+10°"
}

test "with no room to save, my engine can still be passed during the visit" {
  tab = open_tab("/")
  tab.set_storage_full(true)
  tab.click("My engine")
  save_figures(tab, small_figures)
  expect tab.has_text(css("body"), "couldn't be saved")
  tab.click("Go to the bench")
  set_the_engine(tab)
  run_on_air(tab)
  expect tab.is_visible("My engine, passed")
}

test "a run that passes after the browser's storage was cleared is in the list too" {
  tab = open_and_set(small_figures)
  tab.store(:local, own_key, none)
  run_on_air(tab)
  expect text(tab, "#verdict") == "Passed at both ends" and tab.is_visible("My engine, passed")
}

test "a logbook that can't be read awards nothing, and doesn't stop a new pass" {
  tab = open_with(
    logbook_key,
    each("not JSON", `{"passed":7}`, `{"passed":["Limp","the limp",""]}`),
  )
  expect awards(tab).is_empty() and text(tab, "#job-title") == "The limp"
  cure_the_limp(tab)
  run_on_air(tab)
  tab.reload()
  expect awards(tab) == ["limp"]
}

test "a saved reading, mark or rod that can't be true isn't taken up" {
  (true_part, false_part) = each(
    (`"gap":124`, `"gap":44`),
    (`"crank":180,"method"`, `"crank":183,"method"`),
    (`"rod":-16`, `"rod":-99`),
  )

  tab = open_and_measure()
  saved = tab.stored(:local, shelf_key) else panic("nothing was saved")
  expect saved.contains(true_part)
  tab.store(:local, shelf_key, saved.replace(true_part, false_part))
  tab.reload()
  expect text(tab, ".marks li") == no_work.marks
}

test "saved figures that can't be true aren't taken up, and cost the other engines nothing" {
  (true_part, false_part) = each(
    (`"least":10,"most":20`, `"least":13,"most":14`),
    (`"connecting_rod":44450`, `"connecting_rod":9000`),
    (`"steam_lap":1000`, `"steam_lap":900`),
  )

  tab = open_and_set(small_figures)
  run_on_air(tab)
  tab.click("The limp")
  cure_the_limp(tab)
  saved = tab.stored(:local, own_key) else panic("nothing was saved")
  expect saved.contains(true_part)
  tab.store(:local, own_key, saved.replace(true_part, false_part))
  tab.reload()
  expect work_on(tab, "The limp").adjustments == "+0.80 mm|0°"
  tab.click("My engine")
  expect tab.value("Stroke") == "40.00" and tab.count(css("#card")) == 0
}

// What earlier pages saved

// The page wrote this when it had only five engines.
const old_shelf =
  `{"benches":[["limp",{"engine":{"job":"limp","setting":{"rod":-16,"eccentric":126},`
    + `"wheel_zero":37,"crank":70},"crank":0,"setting":{"rod":-11,"eccentric":126},"scribe":310,`
    + `"head_mark":{"end":"head","crank":0,"method":"scribed"},"notes":[{"setting":{"rod":-16,`
    + `"eccentric":126},"crank":0,"end":"head","reading":{"gap":124,"is_opening":true}}]}]]}`

test "work that was saved before there was a sixth engine still opens" {
  tab = open_with(shelf_key, old_shelf)
  expect work_on(tab, "The limp") == Work {
    marks: "Head end: 37°, scribed|Crank end: not found yet",
    scribes: 1,
    adjustments: "+0.25 mm|0°",
    leads: "?|?",
    notebook: "0.00 mm|0°|1.24 mm|–",
  }
}

// The small engine with a range of leads.
fn old_job(least: Int, most: Int) -> Text {
  dimensions = `{"crank_throw":9525,"connecting_rod":44450,"eccentric_throw":2380,`
    + `"steam_lap":1000,"exhaust_lap":0,"port_width":1600}`
  `{"mine":{"dimensions":` + dimensions + ",\"least\":{least},\"most\":{most}" + `}}`
}

// That engine, once it had been set and measured again.
const old_template =
  `{"bench":{"engine":{"job":JOB,"setting":{"rod":9,"eccentric":130},"wheel_zero":242,"crank":95},`
    + `"crank":180,"setting":{"rod":0,"eccentric":119},"head_mark":{"end":"head","crank":0,`
    + `"method":"scribed"},"crank_mark":{"end":"crank","crank":180,"method":"scribed"},"notes":[`
    + `{"setting":{"rod":9,"eccentric":130},"crank":0,"end":"head","reading":{"gap":8,`
    + `"is_opening":true}},{"setting":{"rod":9,"eccentric":130},"crank":180,"end":"crank",`
    + `"reading":{"gap":98,"is_opening":true}},{"setting":{"rod":0,"eccentric":119},"crank":0,`
    + `"end":"head","reading":{"gap":15,"is_opening":true}},{"setting":{"rod":0,"eccentric":119},`
    + `"crank":180,"end":"crank","reading":{"gap":15,"is_opening":true}}]},PASSES}`

fn old_record(job: Str, passes: Str) -> Text {
  old_template.replace("JOB", job).replace("PASSES", passes)
}

const old_work = Work {
  marks: "Head end: 242°, scribed|Crank end: 62°, scribed",
  scribes: 0,
  adjustments: "−0.45 mm|−11°",
  leads: "0.15 mm|0.15 mm",
  notebook: "0.00 mm|0°|0.08 mm|0.98 mm|−0.45 mm|−11°|0.15 mm|0.15 mm",
}

// A record with no passes set aside is from before leads could be changed alone.
test "an engine that an earlier page saved opens with its work and pass, and takes new leads" {
  set_aside = each("", `,"passes_set_aside":[` + old_job(10, 20) + "]")
  tab = open_with(own_key, old_record(old_job(10, 20), `"is_passed":true` + set_aside))
  expect work_on(tab, "My engine, passed") == old_work
  change_leads(tab, "0.20", "0.30")
  expect work_on(tab, "My engine") == old_work and range(tab) == "from 0.20 to 0.30 mm"
  change_leads(tab, "0.10", "0.20")
  expect tab.is_visible("My engine, passed")
}

test "a pass that an earlier page set aside shows again with its own leads" {
  passes = `"is_passed":false,"passes_set_aside":[` + old_job(10, 20) + "]"
  tab = open_with(own_key, old_record(old_job(20, 30), passes))
  expect work_on(tab, "My engine") == old_work and not tab.is_visible("My engine, passed")
  change_leads(tab, "0.10", "0.20")
  expect work_on(tab, "My engine, passed") == old_work
  tab.reload()
  expect work_on(tab, "My engine, passed") == old_work
}
