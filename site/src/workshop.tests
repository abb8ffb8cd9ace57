import random
import test_tabs { BrowserTab, css, open_tab, wait }
import ./helpers {
  Work, cure_the_limp, form, no_work, open_and_measure, open_and_set, open_with_figures, own_key,
  run_on_air, save_figures, set_the_engine, shelf_key, small_figures, start_a_run, text, turn_to,
  wheel, work_on,
}

with test_tabs

test "marks, readings and adjustments outlast a reload" {
  tab = open_and_measure()
  cure_the_limp(tab)
  tab.reload()
  expect text(tab, ".notebook td") == "0.00 mm|0°|1.24 mm|−0.36 mm"
  expect text(tab, "#rod-change") == "+0.80 mm"
  tab.click("1. Find the ends")
  expect text(tab, ".marks li") == "Head end: 37°, scribed|Crank end: 217°, scribed"
}

test "show day's engine is the same one after a reload" {
  tab = open_tab("/")
  tab.click("Show day")
  tab.click("2. Set the valve")
  tab.click("Advance the eccentric 1°")
  run_on_air(tab)
  before = (wheel(tab), text(tab, "#true-leads"))
  tab.reload()
  tab.click("Show day")
  run_on_air(tab)
  expect (wheel(tab), text(tab, "#true-leads")) == before
}

test "with no room to save, the page says so, and keeps each engine's work for the visit" {
  tab = open_tab("/")
  tab.set_storage_full(true)
  cure_the_limp(tab)
  expect tab.has_text(css("body"), "couldn't be saved")
  tab.click("The sluggard")
  tab.click("2. Set the valve")
  tab.click("Advance the eccentric 10°")
  expect work_on(tab, "The limp").adjustments == "+0.80 mm|0°"
  expect work_on(tab, "The sluggard").adjustments == "0.00 mm|+10°"
}

test "a saved reading, mark or rod that can't be true isn't taken up" {
  (true_part, false_part) = each(
    (`"gap":124`, `"gap":44`),
    (`"crank":180,"method"`, `"crank":183,"method"`),
    (`"rod":-16`, `"rod":-99`),
  )

  tab = open_and_measure()
  saved = tab.stored(:local, shelf_key) else panic("nothing was saved")
  expect saved.contains(true_part)
  tab.store(:local, shelf_key, saved.replace(true_part, false_part))
  tab.reload()
  expect text(tab, ".marks li") == no_work.marks
}

// The page wrote this when it had only five engines.
const old_shelf =
  `{"benches":[["limp",{"engine":{"job":"limp","setting":{"rod":-16,"eccentric":126},`
    + `"wheel_zero":37,"crank":70},"crank":0,"setting":{"rod":-11,"eccentric":126},"scribe":310,`
    + `"head_mark":{"end":"head","crank":0,"method":"scribed"},"notes":[{"setting":{"rod":-16,`
    + `"eccentric":126},"crank":0,"end":"head","reading":{"gap":124,"is_opening":true}}]}]]}`

test "work that was saved before there was a sixth engine still opens" {
  tab = open_tab("/")
  tab.store(:local, shelf_key, old_shelf)
  tab.reload()
  expect work_on(tab, "The limp") == Work {
    marks: "Head end: 37°, scribed|Crank end: not found yet",
    scribes: 1,
    adjustments: "+0.25 mm|0°",
    leads: "?|?",
    notebook: "0.00 mm|0°|1.24 mm|–",
  }
}

test "a run is shut off if another tab adjusts that engine, and not if it adjusts another" {
  (running, other) = (open_tab("/"), open_tab("/"))
  start_a_run(running)
  wait(1s)
  other.click("The sluggard")
  other.click("2. Set the valve")
  other.click("Advance the eccentric 10°")
  other.click("The limp")
  wait(1s)
  expect running.is_visible("Shut off the air")
  cure_the_limp(other)
  wait(10s)
  expect not running.is_visible("Shut off the air") and not running.is_visible("The limp, passed")
  expect work_on(running, "The limp").adjustments == "+0.80 mm|0°"
}

type Deed = scribe(is_past: Bool) | rub_out | by_eye | measure | rod | eccentric | start_over
type Break = carry_on | reload | other_tab | close_and_reopen

const every_deed: List<Deed> = [
  :scribe(false), :scribe(true), :rub_out, :by_eye, :measure, :rod, :eccentric, :start_over,
]

fn make(tab: BrowserTab, deed: Deed, title: Str, head_end: Int) {
  tab.click(title)
  tab.click(
    if deed is :measure | :rod | :eccentric { "2. Set the valve" } else { "1. Find the ends" }
  )
  match deed {
    :scribe(is_past) => {
      turn_to(tab, head_end + (if is_past { 40 } else { -40 }))
      tab.click("Scribe the flywheel")
    }
    :rub_out => if tab.is_visible("Rub it out") { tab.click("Rub it out") }
    :by_eye => {
      turn_to(tab, head_end)
      if tab.is_visible("Mark by eye") { tab.click("Mark by eye") }
    }
    :measure => {
      turn_to(tab, head_end)
      tab.press_in("Flywheel", "m")
    }
    :rod => tab.click("Lengthen the rod 0.05 mm")
    :eccentric => tab.click("Advance the eccentric 1°")
    :start_over => helpers.start_over(tab)
  }
}

test "work that's broken off, or moves between tabs, ends as it would in one sitting" {
  set_time_limit(120s)
  var generator = random.new(each(0..6))
  var deeds = every_deed + every_deed
  generator.shuffle(edit deeds)
  unbroken = open_tab("/", browser: "another")
  var tab = open_tab("/"), other = open_tab("/")
  for deed in deeds {
    (title, head_end) = if generator.below(4) > 0 {
      ("The limp", 37)
    } else {
      ("The sluggard", 292)
    }

    make(unbroken, deed, title, head_end)
    make(tab, deed, title, head_end)
    match Break.all[generator.below(Break.all.size)] {
      :carry_on => {}
      :reload => tab.reload()
      :other_tab => (tab, other) = (other, tab)
      :close_and_reopen => {
        tab.close()
        tab = open_tab("/")
      }
    }

    expect work_on(tab, title) == work_on(unbroken, title)
  }

  for title in ["The limp", "The sluggard"] {
    expect work_on(tab, title) == work_on(unbroken, title)
  }
}

const less_lap = "19.05 44.45 4.76 0.90 0 1.60 0.10 0.20"

fn change_figures(tab: BrowserTab, figures: Str) {
  tab.click("Figures and setting card")
  save_figures(tab, figures)
  tab.click("Save the new figures")
  tab.click("Go to the bench")
}

test "my engine's figures, work and pass last until different figures are agreed to" {
  tab = open_tab("/")
  cure_the_limp(tab)
  run_on_air(tab)
  tab.click("My engine")
  save_figures(tab, small_figures)
  tab.click("Go to the bench")
  set_the_engine(tab)
  run_on_air(tab)
  done = work_on(tab, "My engine, passed")
  expect done.marks.contains("scribed") and done.notebook.contains(" mm")
  tab.reload()
  second = open_tab("/")
  expect work_on(tab, "My engine, passed") == done and work_on(second, "My engine, passed") == done

  // The same figures, spelled another way.
  tab.click("Figures and setting card")
  saved = tab.stored(:local, own_key)
  save_figures(tab, "19.05 44.45 4.76 1 0.0 1.6 .1 .2")
  expect tab.count(css("dialog")) == 0 and tab.stored(:local, own_key) == saved

  save_figures(tab, less_lap)
  tab.click("Keep the old figures")
  expect form(tab) == "19.05 44.45 4.76 1.00 0.00 1.60 0.10 0.20"
  expect tab.stored(:local, own_key) == saved and work_on(tab, "My engine, passed") == done

  change_figures(tab, less_lap)
  for shown in [tab, second] {
    expect work_on(shown, "My engine") == no_work
    expect shown.is_visible("The limp, passed") and not shown.is_visible("My engine, passed")
    shown.click("Figures and setting card")
    expect shown.value("Steam lap") == "0.90"
  }
}

test "starting my engine over keeps its figures and its pass, and draws its faults afresh" {
  tab = open_and_set(small_figures)
  run_on_air(tab)
  tab.click("Set it again")
  var arrivals = Set<Text>()
  for _ in 0..4 {
    expect text(tab, ".marks li") == no_work.marks
    run_on_air(tab)
    expect text(tab, "#verdict") == "Not set yet" and tab.is_visible("My engine, passed")
    arrivals.add(text(tab, "#true-leads"))
    helpers.start_over(tab)
  }

  tab.click("Figures and setting card")
  expect arrivals.size > 1 and form(tab) == "19.05 44.45 4.76 1.00 0.00 1.60 0.10 0.20"
}

test "a run that's under way when another tab changes the figures earns nothing" {
  running = open_and_set(small_figures)
  other = open_tab("/")
  other.click("My engine")
  start_a_run(running)
  wait(1s)
  change_figures(other, less_lap)
  wait(10s)
  expect text(running, ".marks li") == no_work.marks and not running.is_visible("My engine, passed")
  change_figures(other, small_figures)
  expect running.is_visible("My engine") and not running.is_visible("My engine, passed")
}

test "a passing run that's left for the figures counts for those that it ran with" {
  tab = open_and_set(small_figures)
  start_a_run(tab)
  tab.click("Figures and setting card")
  expect tab.is_visible("My engine, passed")
  save_figures(tab, "19.05 44.45 4.76 1 0 1.6 0.10 0.21")
  tab.click("Go to the bench")
  tab.click("3. Run on air")
  expect tab.count(css("#verdict")) == 0 and not tab.is_visible("My engine, passed")
}

test "a form that was opened before another tab saved follows it, and asks before replacing it" {
  tab = open_tab("/")
  tab.click("My engine")
  tab.type("Port width", "2")
  _ = open_with_figures(small_figures)
  expect form(tab) == "19.05 44.45 4.76 1.00 0.00 2 0.10 0.20"
  tab.click("Save the figures")
  expect tab.is_visible("Save different figures?")
}

test "saved figures that can't be true aren't taken up, and cost the other engines nothing" {
  (true_part, false_part) = each(
    (`"least":10,"most":20`, `"least":13,"most":14`),
    (`"connecting_rod":44450`, `"connecting_rod":9000`),
    (`"steam_lap":1000`, `"steam_lap":900`),
  )

  tab = open_and_set(small_figures)
  run_on_air(tab)
  tab.click("The limp")
  cure_the_limp(tab)
  saved = tab.stored(:local, own_key) else panic("nothing was saved")
  expect saved.contains(true_part)
  tab.store(:local, own_key, saved.replace(true_part, false_part))
  tab.reload()
  expect work_on(tab, "The limp").adjustments == "+0.80 mm|0°"
  tab.click("My engine")
  expect tab.value("Stroke") == "40.00" and tab.count(css("#card")) == 0
}

test "with no room to save, my engine can still be passed during the visit" {
  tab = open_tab("/")
  tab.set_storage_full(true)
  tab.click("My engine")
  save_figures(tab, small_figures)
  expect tab.has_text(css("body"), "couldn't be saved")
  tab.click("Go to the bench")
  set_the_engine(tab)
  run_on_air(tab)
  expect tab.is_visible("My engine, passed")
}
