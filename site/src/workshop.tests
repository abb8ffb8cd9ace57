import random
import test_tabs { BrowserTab, css, open_tab, wait }
import ./helpers { cure_the_limp, open_and_measure, run_on_air, start_a_run, text, turn_to, wheel }

with test_tabs

test "marks, readings and adjustments outlast a reload" {
  tab = open_and_measure()
  cure_the_limp(tab)
  tab.reload()
  expect text(tab, ".notebook td") == "0.00 mm|0°|1.24 mm|−0.36 mm"
  expect text(tab, "#rod-change") == "+0.80 mm"
  tab.click("1. Find the ends")
  expect text(tab, ".marks li") == "Head end: 37°, scribed|Crank end: 217°, scribed"
}

test "show day's engine is the same one after a reload" {
  tab = open_tab("/")
  tab.click("Show day")
  tab.click("2. Set the valve")
  tab.click("Advance the eccentric 1°")
  run_on_air(tab)
  before = (wheel(tab), text(tab, "#true-leads"))
  tab.reload()
  tab.click("Show day")
  run_on_air(tab)
  expect (wheel(tab), text(tab, "#true-leads")) == before
}

test "with no room to save, the page says so, and keeps each engine's work for the visit" {
  tab = open_tab("/")
  tab.set_storage_full(true)
  cure_the_limp(tab)
  expect tab.has_text(css("body"), "couldn't be saved")
  tab.click("The sluggard")
  tab.click("2. Set the valve")
  tab.click("Advance the eccentric 10°")
  expect work_on(tab, "The limp")[2] == "+0.80 mm|0°"
  expect work_on(tab, "The sluggard")[2] == "0.00 mm|+10°"
}

test "a saved reading, mark or rod that can't be true isn't taken up" {
  (true_part, false_part) = each(
    (`"gap":124`, `"gap":44`),
    (`"crank":180,"method"`, `"crank":183,"method"`),
    (`"rod":-16`, `"rod":-99`),
  )

  tab = open_and_measure()
  saved = tab.stored(:local, "slide-valve-shelf") else panic("nothing was saved")
  expect saved.contains(true_part)
  tab.store(:local, "slide-valve-shelf", saved.replace(true_part, false_part))
  tab.reload()
  expect text(tab, ".marks li") == "Head end: not found yet|Crank end: not found yet"
}

// The page wrote this when it had only five engines.
const old_shelf =
  `{"benches":[["limp",{"engine":{"job":"limp","setting":{"rod":-16,"eccentric":126},`
    + `"wheel_zero":37,"crank":70},"crank":0,"setting":{"rod":-11,"eccentric":126},"scribe":310,`
    + `"head_mark":{"end":"head","crank":0,"method":"scribed"},"notes":[{"setting":{"rod":-16,`
    + `"eccentric":126},"crank":0,"end":"head","reading":{"gap":124,"is_opening":true}}]}]]}`

test "work that was saved before there was a sixth engine still opens" {
  tab = open_tab("/")
  tab.store(:local, "slide-valve-shelf", old_shelf)
  tab.reload()
  expect work_on(tab, "The limp") == [
    "Head end: 37°, scribed|Crank end: not found yet",
    "1",
    "+0.25 mm|0°",
    "?|?",
    "0.00 mm|0°|1.24 mm|–",
  ]
}

test "a run is shut off if another tab adjusts that engine, and not if it adjusts another" {
  (running, other) = (open_tab("/"), open_tab("/"))
  start_a_run(running)
  wait(1s)
  other.click("The sluggard")
  other.click("2. Set the valve")
  other.click("Advance the eccentric 10°")
  other.click("The limp")
  wait(1s)
  expect running.is_visible("Shut off the air")
  cure_the_limp(other)
  wait(10s)
  expect not running.is_visible("Shut off the air") and not running.is_visible("The limp, passed")
  expect work_on(running, "The limp")[2] == "+0.80 mm|0°"
}

type Deed = scribe(is_past: Bool) | rub_out | by_eye | measure | rod | eccentric | start_over
type Break = carry_on | reload | other_tab | close_and_reopen

const every_deed: List<Deed> = [
  :scribe(false), :scribe(true), :rub_out, :by_eye, :measure, :rod, :eccentric, :start_over,
]

fn make(tab: BrowserTab, deed: Deed, title: Str, head_end: Int) {
  tab.click(title)
  tab.click(
    if deed is :measure | :rod | :eccentric { "2. Set the valve" } else { "1. Find the ends" }
  )
  match deed {
    :scribe(is_past) => {
      turn_to(tab, head_end + (if is_past { 40 } else { -40 }))
      tab.click("Scribe the flywheel")
    }
    :rub_out => if tab.is_visible("Rub it out") { tab.click("Rub it out") }
    :by_eye => {
      turn_to(tab, head_end)
      if tab.is_visible("Mark by eye") { tab.click("Mark by eye") }
    }
    :measure => {
      turn_to(tab, head_end)
      tab.press_in("Flywheel", "m")
    }
    :rod => tab.click("Lengthen the rod 0.05 mm")
    :eccentric => tab.click("Advance the eccentric 1°")
    :start_over => {
      tab.click("Start this job over")
      tab.click(css("dialog .danger"))
    }
  }
}

// All that has been made on an engine, as the page shows it.
fn work_on(tab: BrowserTab, title: Str) -> List<Text> {
  tab.click(title)
  tab.click("1. Find the ends")
  found = text(tab, ".marks li")
  scribes = "{tab.count(css(".flywheel .scribe"))}"
  tab.click("2. Set the valve")
  [found, scribes, text(tab, "output"), text(tab, ".lead b"), text(tab, ".notebook td")]
}

test "work that's broken off, or moves between tabs, ends as it would in one sitting" {
  set_time_limit(120s)
  var generator = random.new(each(0..6))
  var deeds = every_deed + every_deed
  generator.shuffle(edit deeds)
  unbroken = open_tab("/", browser: "another")
  var tab = open_tab("/"), other = open_tab("/")
  for deed in deeds {
    (title, head_end) = if generator.below(4) > 0 {
      ("The limp", 37)
    } else {
      ("The sluggard", 292)
    }

    make(unbroken, deed, title, head_end)
    make(tab, deed, title, head_end)
    match Break.all[generator.below(Break.all.size)] {
      :carry_on => {}
      :reload => tab.reload()
      :other_tab => (tab, other) = (other, tab)
      :close_and_reopen => {
        tab.close()
        tab = open_tab("/")
      }
    }

    expect work_on(tab, title) == work_on(unbroken, title)
  }

  for title in ["The limp", "The sluggard"] {
    expect work_on(tab, title) == work_on(unbroken, title)
  }
}
