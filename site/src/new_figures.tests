// Changing My engine's figures: its dimensions, its leads alone, and either from another tab.
import random
import test_tabs { BrowserTab, css, open_tab, wait }
import ./helpers {
  adjustment, change_leads, cure_the_limp, follow_the_notebook, form, head_end, measure_both_ends,
  no_work, open_and_set, open_with_figures, own_key, range, run_on_air, save_figures, save_leads,
  set_the_engine, small_figures, start_a_run, start_over, text, turn_to, wheel, work, work_on,
}

with test_tabs

// The small engine with a right rod and its eccentric at 119°, measured twice and never run.
fn open_at_the_start() -> BrowserTab {
  tab = open_and_set(small_figures)
  measure_both_ends(tab)
  expect text(tab, ".lead b") == "0.15 mm|0.15 mm" and tab.count(css(".notebook td")) == 8
  tab
}

fn open_my_engine() -> BrowserTab {
  tab = open_tab("/")
  tab.click("My engine")
  tab
}

const less_lap = "19.05 44.45 4.76 0.90 0 1.60 0.10 0.20"

fn change_figures(tab: BrowserTab, figures: Str) {
  tab.click("Figures and setting card")
  save_figures(tab, figures)
  tab.click("Save the new figures")
  tab.click("Go to the bench")
}

// Other dimensions

test "my engine's figures, work and pass last until different figures are agreed to" {
  tab = open_tab("/")
  cure_the_limp(tab)
  run_on_air(tab)
  tab.click("My engine")
  save_figures(tab, small_figures)
  tab.click("Go to the bench")
  set_the_engine(tab)
  run_on_air(tab)
  done = work_on(tab, "My engine, passed")
  expect done.marks.contains("scribed") and done.notebook.contains(" mm")
  tab.reload()
  second = open_tab("/")
  expect work_on(tab, "My engine, passed") == done and work_on(second, "My engine, passed") == done

  // The same figures, spelled another way.
  tab.click("Figures and setting card")
  saved = tab.stored(:local, own_key)
  save_figures(tab, "19.05 44.45 4.76 1 0.0 1.6 .1 .2")
  expect tab.count(css("dialog")) == 0 and tab.stored(:local, own_key) == saved

  save_figures(tab, less_lap)
  tab.click("Keep the old figures")
  expect form(tab) == "19.05 44.45 4.76 1.00 0.00 1.60 0.10 0.20"
  expect tab.stored(:local, own_key) == saved and work_on(tab, "My engine, passed") == done

  change_figures(tab, less_lap)
  for shown in [tab, second] {
    expect work_on(shown, "My engine") == no_work
    expect shown.is_visible("The limp, passed") and not shown.is_visible("My engine, passed")
    shown.click("Figures and setting card")
    expect shown.value("Steam lap") == "0.90"
  }
}

test "a hundredth more on any one dimension is asked about, and clears the marks and the pass" {
  set_time_limit(120s)
  (label, figure) = each(
    ("Stroke", "19.06"),
    ("Connecting rod", "44.46"),
    ("Valve travel", "4.77"),
    ("Steam lap", "1.01"),
    ("Exhaust lap", "0.01"),
    ("Port width", "1.61"),
  )

  tab = open_and_set(small_figures)
  run_on_air(tab)
  tab.click("Figures and setting card")
  tab.type(label, figure)
  tab.click("Save the figures")
  expect tab.is_visible("Save different figures?") and tab.is_visible("My engine, passed")
  tab.click("Save the new figures")
  tab.click("Go to the bench")
  expect work(tab) == no_work and not tab.is_visible("My engine, passed")
}

test "another port width clears the passes of every range, though the old figures come back" {
  tab = open_and_set(small_figures)
  run_on_air(tab)
  change_leads(tab, "0.10", "0.30")
  run_on_air(tab)
  expect tab.is_visible("My engine, passed")
  change_figures(tab, "19.05 44.45 4.76 1.00 0 1.61 0.10 0.30")
  change_figures(tab, small_figures)
  expect not tab.is_visible("My engine, passed")
  change_leads(tab, "0.10", "0.30")
  expect not tab.is_visible("My engine, passed")
}

test "new leads with a new lap are asked about, and clear the engine" {
  figures = "19.05 44.45 4.76 0.90 0 1.60 0.20 0.30"
  tab = open_at_the_start()
  before = work(tab)
  tab.click("Figures and setting card")
  save_figures(tab, figures)
  tab.click("Keep the old figures")
  expect form(tab) == "19.05 44.45 4.76 1.00 0.00 1.60 0.10 0.20"
  tab.click("Go to the bench")
  expect range(tab) == "from 0.10 to 0.20 mm" and work(tab) == before

  tab.click("Figures and setting card")
  save_figures(tab, figures)
  tab.click("Save the new figures")
  expect text(tab, "#card dd").contains("|119°|0.25 mm|")
  tab.click("Go to the bench")
  expect work(tab) == no_work
}

// Other leads

test "new leads are saved unasked, and change the card but not the wheel or the work" {
  tab = open_at_the_start()
  tab.click("Forward 10°")  // A turn of the wheel isn't saved, and has to stay all the same.
  before = (wheel(tab), work(tab))
  save_leads(tab, "0.20", "0.30")
  expect tab.has_text(css("#about-leads"), "can be changed without starting again")
  expect text(tab, "#card dd")
    == "121° to 123°|122°|0.26 mm|1.38 mm|82% of the stroke|74% of the stroke"
  tab.click("Go to the bench")
  expect range(tab) == "from 0.20 to 0.30 mm" and (wheel(tab), work(tab)) == before
}

test "the old readings are judged by the new leads, and the notebook goes on to a pass" {
  tab = open_at_the_start()
  (rod, eccentric) = (text(tab, "#rod-change"), adjustment(text(tab, "#eccentric-change")))
  change_leads(tab, "0.20", "0.30")
  expect text(tab, ".lead b") == "0.15 mm|0.15 mm"
  expect text(tab, ".lead small") == "Too little|Too little"
  follow_the_notebook(tab)
  expect text(tab, "#rod-advice").ends_with("leave the rod alone.")
  expect text(tab, "#rod-change") == rod
  expect adjustment(text(tab, "#eccentric-change")) == eccentric + 3
  measure_both_ends(tab)
  expect text(tab, ".lead b") == "0.26 mm|0.26 mm"
  run_on_air(tab)
  expect text(tab, "#verdict") == "Passed at both ends" and tab.is_visible("My engine, passed")
  expect text(tab, "td:last-child").starts_with("7° before|124° after|")
}

test "a first scribe finds its partner after a change of leads" {
  tab = open_with_figures(small_figures)
  tab.click("Go to the bench")
  zero = head_end(tab)
  turn_to(tab, zero + 40)
  tab.click("Scribe the flywheel")
  save_leads(tab, "0.10", "0.30")
  expect text(tab, "#card dd").starts_with("118° to 123°|120°|")
  tab.click("Go to the bench")
  turn_to(tab, zero - 40)
  tab.click("Scribe the flywheel")
  expect text(tab, ".marks li").starts_with("Head end: {zero.floor_mod(360)}°, scribed|")
}

test "leads that are refused leave the range and the work alone" {
  tab = open_at_the_start()
  before = work(tab)
  save_leads(tab, "0.13", "0.14")
  expect text(tab, "#about-most_lead").ends_with("The nearest leads are 0.12 mm and 0.15 mm.")
  tab.click("Go to the bench")
  expect range(tab) == "from 0.10 to 0.20 mm" and work(tab) == before
}

test "a start over keeps the new leads, and draws the engine about their best angle" {
  set_time_limit(120s)

  // The second range's best is 147°, so far from 119° that no draw could be near them both.
  (least, most, best_lead) = each(("0.20", "0.30", "0.26"), ("0.99", "1.01", "1.00"))
  tab = open_at_the_start()
  change_leads(tab, least, most)
  start_over(tab)
  expect work(tab) == no_work and range(tab) == "from {least} to {most} mm"
  tab.click("1. Find the ends")
  set_the_engine(tab)
  measure_both_ends(tab)
  expect text(tab, ".lead b") == "{best_lead} mm|{best_lead} mm"
  expect 25 <= adjustment(text(tab, "#rod-change")).abs() <= 60
  expect 5 <= adjustment(text(tab, "#eccentric-change")).abs() <= 12
}

test "a pass and its debrief aren't shown under other leads, and the pass comes back with its own" {
  tab = open_at_the_start()
  run_on_air(tab)
  expect text(tab, "#verdict") == "Passed at both ends"
  change_leads(tab, "0.20", "0.30")
  expect tab.is_visible("Turn on the air") and tab.count(css("#verdict")) == 0
  expect not tab.is_visible("My engine, passed")
  tab.reload()
  tab.click("My engine")
  change_leads(tab, "0.10", "0.20")
  expect tab.is_visible("My engine, passed")
}

test "a passing run that's left for the figures counts for those that it ran with" {
  tab = open_and_set(small_figures)
  start_a_run(tab)
  tab.click("Figures and setting card")
  expect tab.is_visible("My engine, passed")
  save_figures(tab, "19.05 44.45 4.76 1 0 1.6 0.10 0.21")
  tab.click("Go to the bench")
  tab.click("3. Run on air")
  expect tab.count(css("#verdict")) == 0 and not tab.is_visible("My engine, passed")
}

test "new leads for an engine with the five's dimensions leave their limits alone" {
  tab = open_with_figures("40 80 10 2.5 0.3 3 0.40 0.55")
  save_figures(tab, "40 80 10 2.5 0.3 3 0.10 0.20")
  tab.click("The limp")
  tab.click("2. Set the valve")
  expect range(tab) == "from 0.25 to 0.70 mm"
}

// Changes from another tab

test "a form that was opened before another tab saved follows it, and asks before replacing it" {
  tab = open_tab("/")
  tab.click("My engine")
  tab.type("Port width", "2")
  _ = open_with_figures(small_figures)
  expect form(tab) == "19.05 44.45 4.76 1.00 0.00 2 0.10 0.20"
  tab.click("Save the figures")
  expect tab.is_visible("Save different figures?")
}

test "another tab takes up new leads where it stands, and both have them after a reload" {
  tab = open_at_the_start()
  before = work(tab)
  second = open_my_engine()
  second.click("Back 10°")
  second.click("1. Find the ends")
  turned = wheel(second)
  change_leads(tab, "0.20", "0.30")
  expect wheel(second) == turned and second.is_visible("Scribe the flywheel")
  expect work(second) == before and range(second) == "from 0.20 to 0.30 mm"
  for shown in [tab, second] {
    shown.reload()
    shown.click("My engine")
    expect work(shown) == before and range(shown) == "from 0.20 to 0.30 mm"
  }
}

test "a run that's under way when another tab changes the figures earns nothing" {
  running = open_and_set(small_figures)
  other = open_my_engine()
  start_a_run(running)
  wait(1s)
  change_figures(other, less_lap)
  wait(10s)
  expect text(running, ".marks li") == no_work.marks and not running.is_visible("My engine, passed")
  change_figures(other, small_figures)
  expect running.is_visible("My engine") and not running.is_visible("My engine, passed")
}

test "a run that's under way when another tab changes the leads is shut off, and earns nothing" {
  running = open_at_the_start()
  before = work(running)
  other = open_my_engine()
  start_a_run(running)
  wait(1s)
  expect running.is_visible("Shut off the air")
  change_leads(other, "0.20", "0.30")
  expect running.is_visible("Turn on the air")
  wait(10s)
  expect running.count(css("#verdict")) == 0 and not running.is_visible("My engine, passed")
  expect work(running) == before
}

fn offers_a_run_and_no_pass(tab: BrowserTab) -> Bool {
  tab.count(css("#verdict")) == 0
    and tab.is_visible("Turn on the air")
    and not tab.is_visible("My engine, passed")
}

test "a run that new leads shut off has no verdict when the old leads come back" {
  running = open_at_the_start()
  other = open_my_engine()
  start_a_run(running)
  wait(1s)
  change_leads(other, "0.20", "0.30")
  change_leads(other, "0.10", "0.20")
  expect offers_a_run_and_no_pass(running)
  run_on_air(running)
  expect text(running, "#verdict") == "Passed at both ends"
  expect running.is_visible("My engine, passed") and other.is_visible("My engine, passed")
}

test "a run that ends before its tab hears of new leads has no verdict" {
  tab = open_at_the_start()
  start_a_run(tab)
  saved = tab.stored(:local, own_key) else panic("nothing was saved")
  changed = saved.replace(`"least":10,"most":20`, `"least":20,"most":30`)
  tab.store(:local, own_key, changed, is_heard: false)
  wait(10s)
  expect offers_a_run_and_no_pass(tab) and tab.has_text(css("main"), "from 0.20 to 0.30 mm")
  tab.store(:local, own_key, saved)
  expect offers_a_run_and_no_pass(tab)
}

test "however runs and changes of leads overlap, a run that's shut off never shows a verdict" {
  set_time_limit(120s)
  var generator = random.new(each(0..3))
  running = open_at_the_start()
  other = open_my_engine()

  // The engine passes with the first two ranges, and fails with the third.
  ranges = [("0.10", "0.20"), ("0.10", "0.30"), ("0.20", "0.30")]
  var range_now = 0, range_judged: Int? = none
  for _ in 0..16 {
    is_on_air = running.is_visible("Shut off the air")
    if generator.below(5) < 3 {
      range_now = (range_now + 1 + generator.below(2)) % 3
      change_leads(other, ranges[range_now].0, ranges[range_now].1)
    } else if is_on_air {
      running.click("Shut off the air")
      range_judged = range_now
    } else {
      start_a_run(running)
      range_judged = none
    }

    expect running.count(css("#verdict")) == (if range_judged == range_now { 1 } else { 0 })
  }
}
