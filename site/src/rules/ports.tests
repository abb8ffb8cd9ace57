import ./dimensions { standard }
import ./helpers { Sketch }

const well_set = Setting { rod: 0, eccentric: 126 }

// The valve swings 5 sin(crank + 36°) mm. That passes the 2.5 mm lap between 30° and 150°, and the
// 0.3 mm lap on the other side between 183.4° and 356.6°.
test "a well-set valve has the events that its laps give it" {
  expect cycle(standard, well_set, :head)
    == Cycle { admission: Span { from: 355, to: 114 }, exhaust: Span { from: 148, to: 321 } }
  expect cycle(standard, well_set, :crank)
    == Cycle { admission: Span { from: 175, to: 294 }, exhaust: Span { from: 328, to: 141 } }
  expect cycle(standard, well_set, :head).admission?.degrees() == 119
}

test "a longer rod starves the head end and feeds the crank end" {
  long = Setting { ..well_set, rod: 10 }
  expect steam_gap(standard, well_set, 0, :head) == 438
    and steam_gap(standard, well_set, 180, :crank) == 438
  expect steam_gap(standard, long, 0, :head) == -62
    and steam_gap(standard, long, 180, :crank) == 938
}

test "an opening is never wider than its port" {
  expect openings(standard, Setting { ..well_set, rod: -30 }, 54, :head).admission == 3_000
}

fn covers(found: Span?, crank: Angle) -> Bool {
  found is some(part) and turned(crank, -part.from) < part.degrees()
}

test "the spans cover just the degrees at which air flows" (setting: Setting, end: End) {
  Cycle { admission, exhaust } = cycle(standard, setting, end)
  for crank in 0..360 {
    expect covers(admission, crank) == (flow(standard, setting, crank, end) == :admission)
    expect covers(exhaust, crank) == (flow(standard, setting, crank, end) == :exhaust)
  }
}

test "the spans do that whatever the dimensions" (sketch: Sketch, setting: Setting, end: End) {
  dimensions = sketch.dimensions()
  Cycle { admission, exhaust } = cycle(dimensions, setting, end)
  for crank in 0..360 {
    expect covers(admission, crank) == (flow(dimensions, setting, crank, end) == :admission)
    expect covers(exhaust, crank) == (flow(dimensions, setting, crank, end) == :exhaust)
  }
}

// The valve swings 2.38 mm each way, and a rod that's 1.5 mm out leaves 0.88 mm of that one way.
test "a port that the valve never uncovers has no span" {
  short = Dimensions { ..standard, eccentric_throw: 2_380, steam_lap: 1_000, exhaust_lap: 900 }
  long = Setting { rod: 30, eccentric: 119 }
  expect cycle(short, long, :head) is Cycle { admission: none, exhaust: some(_) }
  expect cycle(short, long, :crank) is Cycle { admission: some(_), exhaust: none }
}
