// The first engine's lead would be 5 sin 36° - 2.5 = 0.44 mm, but its rod is 0.8 mm short.
import test_tabs { css, open_tab, wait }
import ../helpers {
  advance_eccentric, cure_the_limp, lengthen_rod, measure_both_ends, open_and_measure, open_and_set,
  run_on_air, text, turn_to, wheel,
}

with test_tabs

test "each port is measured at its own mark" {
  tab = open_and_measure()
  expect text(tab, "#limits b") == "from 0.25 to 0.70 mm|0.10 mm"
  expect text(tab, ".lead b") == "1.24 mm|−0.36 mm"
  expect text(tab, ".lead small") == "Too much|Still covered"
  expect wheel(tab) == "217°" and text(tab, ".gap") == "−0.36 mm"
  expect tab.is_disabled("Measure the head end port")
}

test "the rod moves lead from one end to the other" {
  tab = open_and_measure()
  lengthen_rod(tab, 16)
  expect text(tab, "#rod-change") == "+0.80 mm"
  measure_both_ends(tab)
  expect text(tab, ".lead b") == "0.44 mm|0.44 mm"
  expect tab.count(css(".lead .success")) == 2
}

// 5 sin 46° is 0.66 mm more than 5 sin 36°.
test "the eccentric adds lead to both ends" {
  tab = open_and_measure()
  tab.click("Advance the eccentric 10°")
  expect text(tab, "#eccentric-change") == "+10°"
  measure_both_ends(tab)
  expect text(tab, ".lead b") == "1.90 mm|0.30 mm"
}

test "an adjustment outdates both readings, until it's undone" {
  tab = open_and_measure()
  tab.click("Retard the eccentric 1°")
  expect text(tab, ".lead b") == "?|?" and tab.count(css(".gap")) == 0
  tab.click("Advance the eccentric 1°")
  expect text(tab, ".lead b") == "1.24 mm|−0.36 mm"
}

// Three degrees late, the valve is 5 sin 39° - 2.5 + 0.8 open.
test "a new mark outdates its own reading, and a careless one gives a false lead" {
  tab = open_and_measure()
  tab.click("1. Find the ends")
  turn_to(tab, 40)
  tab.click("Mark by eye")
  tab.click("2. Set the valve")
  expect text(tab, ".lead b") == "?|−0.36 mm"
  tab.click("Measure the head end port")
  expect text(tab, ".lead b") == "1.45 mm|−0.36 mm"
}

test "a nudge by hand stops the wheel on its way to a mark" {
  tab = open_and_measure()
  tab.click("Turn to the head end mark")
  tab.click("Back 1°")
  stopped_at = wheel(tab)
  wait(1s)
  expect wheel(tab) == stopped_at and stopped_at != "37°"
}

test "the rod stops where its thread does" {
  tab = open_tab("/")
  tab.click("2. Set the valve")
  lengthen_rod(tab, -10)
  expect tab.is_disabled("Shorten the rod 0.25 mm")
  lengthen_rod(tab, -4)
  expect tab.is_disabled("Shorten the rod 0.05 mm") and text(tab, "#rod-change") == "−0.70 mm"
}

test "an end with no mark sends you back to find it" {
  tab = open_tab("/")
  tab.click("2. Set the valve")
  tab.click("Find the crank end")
  expect tab.is_visible("Scribe the flywheel")
}

test "the close-up draws the gauge from the port's edge to the valve's" {
  tab = open_and_measure()
  expect tab.attribute(css(".gauge"), "d") == "M 9 -27 v -3.6 H 9.36 V -27"
  tab.click("Turn to the head end mark")
  wait(1s)
  expect tab.attribute(css(".gauge"), "d") == "M -9 -27 v -3.6 H -7.76 V -27"
}

test "a wheel that's on its way to a mark stops for a run, or for another engine" {
  tab = open_and_measure()
  tab.click("Turn to the head end mark")
  if each(true, false) { run_on_air(tab) } else { tab.click("The sluggard") }
  stopped_at = wheel(tab)
  wait(1s)
  expect wheel(tab) == stopped_at and stopped_at != "37°"
}

// 5 sin 33° - 2.5 is 0.22.
test "a port that's open by less than the limit has too little" {
  tab = open_and_measure()
  cure_the_limp(tab)
  advance_eccentric(tab, -3)
  measure_both_ends(tab)
  expect text(tab, ".lead b") == "0.22 mm|0.22 mm"
    and text(tab, ".lead .danger") == "Too little|Too little"
}

test "a lead of nothing is in range if the drawing allows it" {
  tab = open_and_set("10 50 4 0 0 2 0 0.05")
  tab.click("Retard the eccentric 1°")
  measure_both_ends(tab)
  expect text(tab, ".lead b") == "0.00 mm|0.00 mm"
  expect text(tab, ".lead .success") == "In range, and opening|In range, and opening"
}
