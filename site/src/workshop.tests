import random
import test_tabs { BrowserTab, css, open_tab, wait }
import ./helpers {
  Work, change_leads, cure_the_limp, form, no_work, open_and_measure, open_and_set, own_key, range,
  run_on_air, save_figures, set_the_engine, shelf_key, small_figures, start_a_run, text, turn_to,
  wheel, work_on,
}

with test_tabs

test "marks, readings and adjustments outlast a reload" {
  tab = open_and_measure()
  cure_the_limp(tab)
  tab.reload()
  expect text(tab, ".notebook td") == "0.00 mm|0°|1.24 mm|−0.36 mm"
  expect text(tab, "#rod-change") == "+0.80 mm"
  tab.click("1. Find the ends")
  expect text(tab, ".marks li") == "Head end: 37°, scribed|Crank end: 217°, scribed"
}

test "show day's engine is the same one after a reload" {
  tab = open_tab("/")
  tab.click("Show day")
  tab.click("2. Set the valve")
  tab.click("Advance the eccentric 1°")
  run_on_air(tab)
  before = (wheel(tab), text(tab, "#true-leads"))
  tab.reload()
  tab.click("Show day")
  run_on_air(tab)
  expect (wheel(tab), text(tab, "#true-leads")) == before
}

test "with no room to save, the page says so, and keeps each engine's work for the visit" {
  tab = open_tab("/")
  tab.set_storage_full(true)
  cure_the_limp(tab)
  expect tab.has_text(css("body"), "couldn't be saved")
  tab.click("The sluggard")
  tab.click("2. Set the valve")
  tab.click("Advance the eccentric 10°")
  expect work_on(tab, "The limp").adjustments == "+0.80 mm|0°"
  expect work_on(tab, "The sluggard").adjustments == "0.00 mm|+10°"
}

test "a saved reading, mark or rod that can't be true isn't taken up" {
  (true_part, false_part) = each(
    (`"gap":124`, `"gap":44`),
    (`"crank":180,"method"`, `"crank":183,"method"`),
    (`"rod":-16`, `"rod":-99`),
  )

  tab = open_and_measure()
  saved = tab.stored(:local, shelf_key) else panic("nothing was saved")
  expect saved.contains(true_part)
  tab.store(:local, shelf_key, saved.replace(true_part, false_part))
  tab.reload()
  expect text(tab, ".marks li") == no_work.marks
}

// The page wrote this when it had only five engines.
const old_shelf =
  `{"benches":[["limp",{"engine":{"job":"limp","setting":{"rod":-16,"eccentric":126},`
    + `"wheel_zero":37,"crank":70},"crank":0,"setting":{"rod":-11,"eccentric":126},"scribe":310,`
    + `"head_mark":{"end":"head","crank":0,"method":"scribed"},"notes":[{"setting":{"rod":-16,`
    + `"eccentric":126},"crank":0,"end":"head","reading":{"gap":124,"is_opening":true}}]}]]}`

test "work that was saved before there was a sixth engine still opens" {
  tab = open_tab("/")
  tab.store(:local, shelf_key, old_shelf)
  tab.reload()
  expect work_on(tab, "The limp") == Work {
    marks: "Head end: 37°, scribed|Crank end: not found yet",
    scribes: 1,
    adjustments: "+0.25 mm|0°",
    leads: "?|?",
    notebook: "0.00 mm|0°|1.24 mm|–",
  }
}

test "a run is shut off if another tab adjusts that engine, and not if it adjusts another" {
  (running, other) = (open_tab("/"), open_tab("/"))
  start_a_run(running)
  wait(1s)
  other.click("The sluggard")
  other.click("2. Set the valve")
  other.click("Advance the eccentric 10°")
  other.click("The limp")
  wait(1s)
  expect running.is_visible("Shut off the air")
  cure_the_limp(other)
  wait(10s)
  expect not running.is_visible("Shut off the air") and not running.is_visible("The limp, passed")
  expect work_on(running, "The limp").adjustments == "+0.80 mm|0°"
}

type Deed = scribe(is_past: Bool) | rub_out | by_eye | measure | rod | eccentric | start_over
type Break = carry_on | reload | other_tab | close_and_reopen

const every_deed: List<Deed> = [
  :scribe(false), :scribe(true), :rub_out, :by_eye, :measure, :rod, :eccentric, :start_over,
]

fn make(tab: BrowserTab, deed: Deed, title: Str, head_end: Int) {
  tab.click(title)
  tab.click(
    if deed is :measure | :rod | :eccentric { "2. Set the valve" } else { "1. Find the ends" }
  )
  match deed {
    :scribe(is_past) => {
      turn_to(tab, head_end + (if is_past { 40 } else { -40 }))
      tab.click("Scribe the flywheel")
    }
    :rub_out => if tab.is_visible("Rub it out") { tab.click("Rub it out") }
    :by_eye => {
      turn_to(tab, head_end)
      if tab.is_visible("Mark by eye") { tab.click("Mark by eye") }
    }
    :measure => {
      turn_to(tab, head_end)
      tab.press_in("Flywheel", "m")
    }
    :rod => tab.click("Lengthen the rod 0.05 mm")
    :eccentric => tab.click("Advance the eccentric 1°")
    :start_over => helpers.start_over(tab)
  }
}

test "work that's broken off, or moves between tabs, ends as it would in one sitting" {
  set_time_limit(120s)
  var generator = random.new(each(0..6))
  var deeds = every_deed + every_deed
  generator.shuffle(edit deeds)
  unbroken = open_tab("/", browser: "another")
  var tab = open_tab("/"), other = open_tab("/")
  for deed in deeds {
    (title, head_end) = if generator.below(4) > 0 {
      ("The limp", 37)
    } else {
      ("The sluggard", 292)
    }

    make(unbroken, deed, title, head_end)
    make(tab, deed, title, head_end)
    match Break.all[generator.below(Break.all.size)] {
      :carry_on => {}
      :reload => tab.reload()
      :other_tab => (tab, other) = (other, tab)
      :close_and_reopen => {
        tab.close()
        tab = open_tab("/")
      }
    }

    expect work_on(tab, title) == work_on(unbroken, title)
  }

  for title in ["The limp", "The sluggard"] {
    expect work_on(tab, title) == work_on(unbroken, title)
  }
}

test "starting my engine over keeps its figures and its pass, and draws its faults afresh" {
  tab = open_and_set(small_figures)
  run_on_air(tab)
  tab.click("Set it again")
  var arrivals = Set<Text>()
  for _ in 0..4 {
    expect text(tab, ".marks li") == no_work.marks
    run_on_air(tab)
    expect text(tab, "#verdict") == "Not set yet" and tab.is_visible("My engine, passed")
    arrivals.add(text(tab, "#true-leads"))
    helpers.start_over(tab)
  }

  tab.click("Figures and setting card")
  expect arrivals.size > 1 and form(tab) == "19.05 44.45 4.76 1.00 0.00 1.60 0.10 0.20"
}

test "saved figures that can't be true aren't taken up, and cost the other engines nothing" {
  (true_part, false_part) = each(
    (`"least":10,"most":20`, `"least":13,"most":14`),
    (`"connecting_rod":44450`, `"connecting_rod":9000`),
    (`"steam_lap":1000`, `"steam_lap":900`),
  )

  tab = open_and_set(small_figures)
  run_on_air(tab)
  tab.click("The limp")
  cure_the_limp(tab)
  saved = tab.stored(:local, own_key) else panic("nothing was saved")
  expect saved.contains(true_part)
  tab.store(:local, own_key, saved.replace(true_part, false_part))
  tab.reload()
  expect work_on(tab, "The limp").adjustments == "+0.80 mm|0°"
  tab.click("My engine")
  expect tab.value("Stroke") == "40.00" and tab.count(css("#card")) == 0
}

test "with no room to save, my engine can still be passed during the visit" {
  tab = open_tab("/")
  tab.set_storage_full(true)
  tab.click("My engine")
  save_figures(tab, small_figures)
  expect tab.has_text(css("body"), "couldn't be saved")
  tab.click("Go to the bench")
  set_the_engine(tab)
  run_on_air(tab)
  expect tab.is_visible("My engine, passed")
}

test "a run that passes after the browser's storage was cleared is in the list too" {
  tab = open_and_set(small_figures)
  tab.store(:local, own_key, none)
  run_on_air(tab)
  expect text(tab, "#verdict") == "Passed at both ends" and tab.is_visible("My engine, passed")
}

// The small engine's figures, as earlier pages saved them.
fn old_job(least: Int, most: Int) -> Text {
  `{"mine":{"dimensions":{"crank_throw":9525,"connecting_rod":44450,"eccentric_throw":2380,`
    + `"steam_lap":1000,"exhaust_lap":0,"port_width":1600},"least":`
    + "{least}"
    + `,"most":`
    + "{most}"
    + `}}`
}

// What they saved once it had been set and measured again. `passes` is the record's last fields.
fn old_record(job: Str, passes: Str) -> Text {
  `{"bench":{"engine":{"job":`
    + job
    + `,"setting":{"rod":9,"eccentric":130},"wheel_zero":242,"crank":95},"crank":180,`
    + `"setting":{"rod":0,"eccentric":119},"head_mark":{"end":"head","crank":0,"method":"scribed"},`
    + `"crank_mark":{"end":"crank","crank":180,"method":"scribed"},"notes":[{"setting":{"rod":9,`
    + `"eccentric":130},"crank":0,"end":"head","reading":{"gap":8,"is_opening":true}},{"setting":`
    + `{"rod":9,"eccentric":130},"crank":180,"end":"crank","reading":{"gap":98,"is_opening":true}},`
    + `{"setting":{"rod":0,"eccentric":119},"crank":0,"end":"head","reading":{"gap":15,`
    + `"is_opening":true}},{"setting":{"rod":0,"eccentric":119},"crank":180,"end":"crank",`
    + `"reading":{"gap":15,"is_opening":true}}]},`
    + passes
    + `}`
}

const old_work = Work {
  marks: "Head end: 242°, scribed|Crank end: 62°, scribed",
  scribes: 0,
  adjustments: "−0.45 mm|−11°",
  leads: "0.15 mm|0.15 mm",
  notebook: "0.00 mm|0°|0.08 mm|0.98 mm|−0.45 mm|−11°|0.15 mm|0.15 mm",
}

fn open_with_record(record: Str) -> BrowserTab {
  tab = open_tab("/")
  tab.store(:local, own_key, record)
  tab.reload()
  tab
}

// The first of these is from before leads could be changed alone.
test "an engine that an earlier page saved opens with its work and pass, and takes new leads" {
  set_aside = each("", `,"passes_set_aside":[` + old_job(10, 20) + "]")
  tab = open_with_record(old_record(old_job(10, 20), `"is_passed":true` + set_aside))
  expect work_on(tab, "My engine, passed") == old_work
  change_leads(tab, "0.20", "0.30")
  expect work_on(tab, "My engine") == old_work and range(tab) == "from 0.20 to 0.30 mm"
  change_leads(tab, "0.10", "0.20")
  expect tab.is_visible("My engine, passed")
}

test "a pass that an earlier page set aside shows again with its own leads" {
  passes = `"is_passed":false,"passes_set_aside":[` + old_job(10, 20) + "]"
  tab = open_with_record(old_record(old_job(20, 30), passes))
  expect work_on(tab, "My engine") == old_work and not tab.is_visible("My engine, passed")
  change_leads(tab, "0.10", "0.20")
  expect work_on(tab, "My engine, passed") == old_work
  tab.reload()
  expect work_on(tab, "My engine, passed") == old_work
}
