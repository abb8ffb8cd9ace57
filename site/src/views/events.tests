// The first engine's valve is at 5 sin(crank + 36°) + 0.8, with laps of 2.5 and 0.3. So the head
// port admits from -16.1° to 124.1° and exhausts from 156.7° to 311.3°. The crank port admits from
// 185.3° to 282.7°, and exhausts from 318.3° to 149.7°. An event shows at the first whole degree
// after it.
import test_tabs { BrowserTab, css, open_tab }
import ../helpers {
  advance_eccentric, cure_the_limp, lengthen_rod, open_and_set, run_on_air, text, turn_to,
}
import ../rules/air
import ../rules/helpers as sketches
import ../rules/ports { Flow, flow }

test "the table counts each end's events from its own dead center" with test_tabs {
  tab = open_tab("/")
  run_on_air(tab)
  expect tab.texts(css(".events td")).chunks(4).map(row => row.join(", ")) == [
    "Admission, 16° before, 6° after, 5° before",
    "Cut-off, 125° after, 103° after, 114° after",
    "Release, 157° after, 139° after, 148° after",
    "Compression, 48° before, 30° before, 39° before",
  ]
}

// The head end's events, the crank end's and those of a well-set valve.
fn columns(tab: BrowserTab) -> List<Text> {
  cells = tab.texts(css(".events td"))
  [1, 2, 3].map(column => cells.chunks(4).map(row => Text(row[column])).join(", "))
}

test "a release that's past the far dead center reads as late" with test_tabs {
  tab = open_tab("/")
  tab.click("The sluggard")
  tab.click("2. Set the valve")
  advance_eccentric(tab, -20)
  lengthen_rod(tab, 2)
  run_on_air(tab)
  expect columns(tab)[..2]
    == ["34° after, 151° after, 185° after, 0°", "31° after, 154° after, 187° after, 2° before"]
}

// This engine's best is 91°.
test "a cut-off that's past the far dead center reads as late" with test_tabs {
  tab = open_and_set("10 50 4 0 0 2 0 0.05")
  advance_eccentric(tab, -10)
  run_on_air(tab)
  expect columns(tab)[..2].all(events => events == "10° after, 189° after, 190° after, 9° after")
}

test "a reversed engine's own events are counted the shorter way round" with test_tabs {
  tab = open_tab("/")
  tab.click("The contrary engine")
  run_on_air(tab)
  expect columns(tab) == [
    "113° before, 6° after, 40° after, 147° before",
    "113° before, 6° after, 40° after, 147° before",
    "5° before, 114° after, 148° after, 39° before",
  ]
}

// With no laps and no lead, the head port is shut only at the two dead centers.
test "a well-set valve's release is counted forward beside a reversed engine's" with test_tabs {
  tab = open_and_set("10 50 4 0 0 2 0 0")
  advance_eccentric(tab, 100)
  run_on_air(tab)
  expect columns(tab)[0] == "99° before, 80° after, 81° after, 100° before"
  expect columns(tab)[2] == "1° after, 180° after, 181° after, 0°"
}

// Turns the wheel forward from an end's dead center, until that end's flow starts or stops.
fn count_forward(job: Job, setting: Setting, end: End, kind: Flow, starts: Bool) -> Text {
  flows = List.filled_by(361, i => {
    flow(job.dimensions(), setting, (end.dead_center + 359 + i) % 360, end) == kind
  })

  turn = every_angle.first_where(it => flows[it] != starts and flows[it + 1] == starts)
    else return "Never opens"
  if turn == 0 { "0°" } else { "{turn}° after" }
}

test "cut-off and release are counted forward, unless the timing is reversed" (
  brief: sketches.Brief?,
  setting: Setting,
) {
  job = brief.map(it => Job.mine(it.drawing())) else Job.limp
  rows = event_rows(job, setting)
  for (row, kind, starts) in [(rows[1], Flow.admission, false), (rows[2], Flow.exhaust, true)] {
    expect row.ideal == count_forward(job, job.well_set(), :head, kind, starts)
    if setting.eccentric >= 180 { continue }
    expect row.head == count_forward(job, setting, :head, kind, starts)
    expect row.crank == count_forward(job, setting, :crank, kind, starts)
  }
}

test "the rings run between those events, by the long way where they should" with test_tabs {
  tab = open_tab("/")
  run_on_air(tab)
  head = tab.attribute(css(".ring.head .admission"), "d") else ""
  expect head.starts_with("M -96.1 27.6 A") and head.ends_with(" 0 0 1 57.4 -81.9")
  crank = tab.attribute(css(".ring.crank .exhaust"), "d") else ""
  expect crank.starts_with("M -54.3 47.2 A") and crank.ends_with(" 0 1 1 62.4 -36.0")
  turn_to(tab, 67)
  expect tab.attribute(css(".hand"), "transform") == "rotate(30)"
}

// The area inside a polygon's points, by the shoelace formula.
fn area(points: Text?) -> F64 {
  corners = (points else "").words().list().filter_map(point => {
    (x, y) = point.cut(',')
    some((try x.to_float(), try (try y).to_float()))
  })

  var twice = 0.0
  for i, (x, y) in corners {
    next = corners[(i + 1) % corners.size]
    twice += x * next.1 - next.0 * y
  }

  twice.abs() / 2.0
}

test "the indicator's loops have the areas that their labels give" with test_tabs {
  tab = open_tab("/")
  run_on_air(tab)
  expect text(tab, ".loop text") == "Head end 59%|Crank end 41%"
  head = area(tab.attribute(css(".loop.head polygon"), "points"))
  crank = area(tab.attribute(css(".loop.crank polygon"), "points"))
  expect (head / (head + crank)).is_near(0.59, 0.006)
}

test "an engine that stalls has no indicator diagram" with test_tabs {
  tab = open_tab("/")
  tab.click("2. Set the valve")
  advance_eccentric(tab, 50)
  run_on_air(tab)
  expect tab.count(css("#indicator")) == 0 and tab.count(css("#rings")) == 1
}

test "a very early valve's compression stays inside the indicator diagram" with test_tabs {
  tab = open_tab("/")
  cure_the_limp(tab)
  advance_eccentric(tab, 20)
  run_on_air(tab)
  points = tab.attribute(css(".loop.head polygon"), "points") else ""
  heights = points.words().list().filter_map(point => (try point.cut(',').1).to_float())
  expect heights.min() == -175.0
}

test "whatever the dimensions, the pencil stays on the diagram" (sketch: sketches.Sketch) {
  for rod in [-12, 0] {
    for eccentric in 90..170 by 10 {
      run = air.run_on_air(sketch.dimensions(), Setting { rod, eccentric })
      if run.gait != :forward { continue }
      scale = scale_for(run)
      for crank in every_angle {
        for end in End.all { expect -176.0 < pencil(run, end, crank, scale).1 < 28.0 }
      }
    }
  }
}
