import ./angle { every_angle }
import ./bench { Bench }
import ./dimensions { Dimensions }
import ./drawing { Drawing, lead_at, leading_angles }
import ./linkage { End, Setting, most_notches }

pub fn every_setting() -> List<Setting> {
  var settings = List<Setting>()
  for rod in -most_notches..=most_notches {
    for eccentric in every_angle { settings.push(Setting { rod, eccentric }) }
  }

  settings
}

// How far along its range a figure is, in thousandths.
pub type Part = Int where 0 <= it <= 1_000

// Figures hang on one another, so they're generated as parts of their ranges.
pub data Sketch { stroke: Part, rod: Part, travel: Part, lap: Part, exhaust_lap: Part, port: Part }

pub fn along(part: Part, least: Int, most: Int) -> Int { least + (most - least) * part / 1_000 }

pub fn Sketch.dimensions(self) -> Dimensions {
  (stroke, travel) = (along(@stroke, 1_000, 10_000), along(@travel, 400, 1_600))
  lap = along(@lap, 0, (travel - 1) / 2)
  Dimensions {
    crank_throw: 5 * stroke,
    connecting_rod: 10 * along(@rod, (3 * stroke + 1) / 2, 5 * stroke),
    eccentric_throw: 5 * travel,
    steam_lap: 10 * lap,
    exhaust_lap: 10 * along(@exhaust_lap, 0, lap),
    port_width: 10 * along(@port, 50, 800),
  }
}

// A sketch and a range of leads. The range is built round one that some angle gives, and is often
// that one alone.
pub data Brief { sketch: Sketch, angle: Part, below: Part?, above: Part? }

pub fn Brief.drawing(self) -> Drawing {
  dimensions = @sketch.dimensions()
  top = (dimensions.widest_opening() - 1) / 10
  found = leading_angles.map(angle => lead_at(dimensions, angle)).filter(lead => 0 <= lead <= top)
  lead = found[along(@angle, 0, found.size - 1)]
  Drawing(dimensions, lead - along(@below else 0, 0, lead), along(@above else 0, lead, top))
}

// The figures are in hundredths, in the form's order.
pub fn drawing_of(figures: [Int]) -> Drawing {
  dimensions = Dimensions {
    crank_throw: 5 * figures[0],
    connecting_rod: 10 * figures[1],
    eccentric_throw: 5 * figures[2],
    steam_lap: 10 * figures[3],
    exhaust_lap: 10 * figures[4],
    port_width: 10 * figures[5],
  }

  Drawing(dimensions, figures[6], figures[7])
}

pub const small_engine = drawing_of([1905, 4445, 476, 100, 0, 160, 10, 20])

pub fn turn_to(edit bench: Bench, crank: Int) { bench.turn(crank - bench.crank) }

// Scribes 40° either side of an end's dead center.
pub fn scribe(edit bench: Bench, end: End) {
  for side in [-40, 40] {
    turn_to(edit bench, end.dead_center + side)
    bench.scribe_here()
  }
}

pub fn scribe_both_ends(edit bench: Bench) {
  for end in End.all { scribe(edit bench, end) }
}

pub fn measure_at_mark(edit bench: Bench, end: End) {
  turn_to(edit bench, bench.mark(end)?.crank else panic("it hasn't been marked"))
  bench.measure(end)
}

pub fn measure_both_ends(edit bench: Bench) {
  for end in End.all { measure_at_mark(edit bench, end) }
}
