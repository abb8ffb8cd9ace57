import test_tabs { BrowserTab, becomes_true, css, open_tab }
import ../helpers { open_and_set, run_on_air, small_figures, text, turn_to, wheel }

with test_tabs

// How high a curve is drawn at a degree.
fn height(tab: BrowserTab, selector: Str, degree: Int) -> Text {
  points = tab.attribute(css("#turn-chart {selector}"), "points") else panic("it isn't drawn")
  point =
    points.words().list().first_where(it => it.starts_with("{degree},")) else panic("no point")
  point.cut(',').1 else ""
}

// The first engine's valve is at 5 sin(crank + 36°) + 0.8, with laps of 2.5 and 0.3 and 3 mm ports.
test "the chart draws each port's own admission and exhaust" {
  tab = open_tab("/")
  run_on_air(tab)
  expect height(tab, ".head .admission", 0) == "1.24"
  expect height(tab, ".head .admission", 54) == "3.00"
  expect height(tab, ".head .exhaust", 180) == "-1.84"
  expect height(tab, ".crank .admission", 180) == "0.00"
  expect height(tab, ".crank .admission", 234) == "1.70"
  expect height(tab, ".crank .exhaust", 144) == "-0.50"
  expect height(tab, ".head .admission + .ideal", 0) == "0.44"
}

test "the speed curve shows the limp" {
  tab = open_tab("/")
  run_on_air(tab)
  at_head = height(tab, ".speed", 0).to_float() else panic("no number")
  at_crank = height(tab, ".speed", 180).to_float() else panic("no number")
  expect at_crank > at_head + 10.0
  expect text(tab, "#speed-range") == "40 to 74 rpm"
}

test "the cursor and its caption follow the flywheel" {
  tab = open_tab("/")
  run_on_air(tab)
  turn_to(tab, 217)
  expect text(tab, "#chart-reading")
    == "180° after the head end: the head end exhausts, and the crank end is shut."
  expect (tab.attribute(css(".cursor"), "d") else "").starts_with("M 520")
}

test "pressing on the chart turns the engine to that angle" {
  tab = open_tab("/")
  run_on_air(tab)
  tab.point_at(css("#turn-chart"), 520.0, 20.0)
  tab.pointer_down()
  tab.pointer_up()
  tab.point_at(css("#turn-chart"), 300.0, 20.0)
  expect wheel(tab) == "217°"
}

test "on a phone the chart keeps its height and its words, and still turns the engine" {
  tab = open_tab("/")
  run_on_air(tab)
  tab.resize(360, 740)
  expect becomes_true(1s, () => tab.bounding_box(css("#turn-chart")).height > 210.0)
  expect tab.bounding_box(css("#speed-range")).height > 12.0

  // The crank end is 44 + 0.84 × 225 along, in the chart's own units.
  tab.point_at(css("#turn-chart"), 233.0, 20.0)
  tab.pointer_down()
  tab.pointer_up()
  expect wheel(tab) == "217°"
}

test "wherever the crank's line stands, it's clear of the speed's figures" {
  set_time_limit(120s)
  tab = open_and_set(small_figures)
  tab.resize(each(390, 1280), 800)
  run_on_air(tab)
  expect text(tab, "#speed-range") == "35 to 56 rpm"
  for _ in 0..36 {
    tab.click("Forward 10°")
    figures = tab.bounding_box(css("#speed-range"))
    line = tab.bounding_box(css("#turn-chart .cursor"))
    expect line.height > 150.0
    expect line.y + line.height < figures.y
      or not (figures.x - 3.0 < line.x < figures.x + figures.width + 3.0)
  }
}
