import random
import test_tabs { BrowserTab, css, open_tab, wait }
import ./helpers {
  cure_the_limp, form, no_work, open_and_set, run_on_air, small_figures, start_a_run, text, turn_to,
  work_on,
}

with test_tabs

test "starting my engine over keeps its figures and its pass, and draws its faults afresh" {
  tab = open_and_set(small_figures)
  run_on_air(tab)
  tab.click("Set it again")
  var arrivals = Set<Text>()
  for _ in 0..4 {
    expect text(tab, ".marks li") == no_work.marks
    run_on_air(tab)
    expect text(tab, "#verdict") == "Not set yet" and tab.is_visible("My engine, passed")
    arrivals.add(text(tab, "#true-leads"))
    helpers.start_over(tab)
  }

  tab.click("Figures and setting card")
  expect arrivals.size > 1 and form(tab) == "19.05 44.45 4.76 1.00 0.00 1.60 0.10 0.20"
}

test "a run is shut off if another tab adjusts that engine, and not if it adjusts another" {
  (running, other) = (open_tab("/"), open_tab("/"))
  start_a_run(running)
  wait(1s)
  other.click("The sluggard")
  other.click("2. Set the valve")
  other.click("Advance the eccentric 10°")
  other.click("The limp")
  wait(1s)
  expect running.is_visible("Shut off the air")
  cure_the_limp(other)
  wait(10s)
  expect not running.is_visible("Shut off the air") and not running.is_visible("The limp, passed")
  expect work_on(running, "The limp").adjustments == "+0.80 mm|0°"
}

type Deed = scribe(is_past: Bool) | rub_out | by_eye | measure | rod | eccentric | start_over
type Break = carry_on | reload | other_tab | close_and_reopen

const every_deed: List<Deed> = [
  :scribe(false), :scribe(true), :rub_out, :by_eye, :measure, :rod, :eccentric, :start_over,
]

fn make(tab: BrowserTab, deed: Deed, title: Str, head_end: Int) {
  tab.click(title)
  tab.click(
    if deed is :measure | :rod | :eccentric { "2. Set the valve" } else { "1. Find the ends" }
  )
  match deed {
    :scribe(is_past) => {
      turn_to(tab, head_end + (if is_past { 40 } else { -40 }))
      tab.click("Scribe the flywheel")
    }
    :rub_out => if tab.is_visible("Rub it out") { tab.click("Rub it out") }
    :by_eye => {
      turn_to(tab, head_end)
      if tab.is_visible("Mark by eye") { tab.click("Mark by eye") }
    }
    :measure => {
      turn_to(tab, head_end)
      tab.press_in("Flywheel", "m")
    }
    :rod => tab.click("Lengthen the rod 0.05 mm")
    :eccentric => tab.click("Advance the eccentric 1°")
    :start_over => helpers.start_over(tab)
  }
}

test "work that's broken off, or moves between tabs, ends as it would in one sitting" {
  set_time_limit(120s)
  var generator = random.new(each(0..6))
  var deeds = every_deed + every_deed
  generator.shuffle(edit deeds)
  unbroken = open_tab("/", browser: "another")
  var tab = open_tab("/"), other = open_tab("/")
  for deed in deeds {
    (title, head_end) = if generator.below(4) > 0 {
      ("The limp", 37)
    } else {
      ("The sluggard", 292)
    }

    make(unbroken, deed, title, head_end)
    make(tab, deed, title, head_end)
    match Break.all[generator.below(Break.all.size)] {
      :carry_on => {}
      :reload => tab.reload()
      :other_tab => (tab, other) = (other, tab)
      :close_and_reopen => {
        tab.close()
        tab = open_tab("/")
      }
    }

    expect work_on(tab, title) == work_on(unbroken, title)
  }

  for title in ["The limp", "The sluggard"] {
    expect work_on(tab, title) == work_on(unbroken, title)
  }
}
