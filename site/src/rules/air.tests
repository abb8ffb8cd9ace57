import ./dimensions { standard }
import ./helpers { Sketch }

const well_set = Setting { rod: 0, eccentric: 126 }

test "the speed that's reported is the speed at which the wheel is shown to turn" {
  run = run_on_air(standard, Setting { ..well_set, rod: each(0, -16) })
  end = run.progress[run_ms]
  turn_began = run.progress.find_where(degrees => degrees >= end - 360) else panic("no turn")
  expect (60_000 / (run_ms - turn_began) - run.rpm()).abs() <= 1
}

test "the work that the air does is the work that friction and drag take" {
  run = run_on_air(standard, well_set)
  taken = run.last_turn.sum(sample => {
    (friction + drag * (6.0 * sample.rpm).to_radians()) * 1.0.to_radians()
  })

  expect (run.work(:head) + run.work(:crank)).is_near(taken, taken / 50.0)
}

test "the end with the wider opening does more of the work" {
  expect run_on_air(standard, Setting { ..well_set, rod: -16 }).share(:head) > 55
  expect run_on_air(standard, Setting { ..well_set, rod: 16 }).share(:crank) > 55
}

test "a mirrored eccentric runs just as fast, but backward" {
  (ahead, astern) =
    (run_on_air(standard, well_set), run_on_air(standard, Setting { ..well_set, eccentric: 234 }))
  expect ahead.gait == :forward and astern.gait == :backward and ahead.rpm() == astern.rpm()
}

test "an eccentric that's far too early stops the engine" {
  expect run_on_air(standard, Setting { ..well_set, eccentric: 180 }).gait == :stalled
}

// A degree that was jumped would leave a stale sample in the last turn.
test "no setting turns the wheel more than a degree in a step" (setting: Setting) {
  progress = run_on_air(standard, setting).progress
  for ms in 0..run_ms {
    expect (progress[ms + 1] - progress[ms]).abs() <= steps_per_ms
  }
}

test "a reversed engine runs though both of its ports are shut where it's started" {
  setting = Setting { rod: 0, eccentric: 206 }
  for end in End.all {
    expect openings(standard, setting, starting_crank, end).admission == 0
  }

  expect run_on_air(standard, setting).gait == :backward
}

// The linkage is the same upside down, so mirroring the eccentric mirrors the way that it runs.
// Only the start differs, which can decide it for an engine that can barely get round.
test "at every setting, an engine that runs well also runs with its eccentric mirrored" {
  set_time_limit(120s)
  rod = each(-30..=30)
  runs = every_angle.map(eccentric => run_on_air(standard, Setting { rod, eccentric }))
  var seen = 0
  for eccentric, run in runs {
    if run.gait == :stalled or run.last_turn.any(sample => sample.rpm < 15.0) { continue }
    mirrored = runs[turned(0, -eccentric)]
    expect mirrored.gait == if run.gait == :forward { Gait.backward } else { Gait.forward }
    seen += 1
  }

  expect seen >= 30
}

test "at every setting, what's said of a run is what its wheel is seen to do" {
  set_time_limit(120s)
  rod = each(-30..=30)
  var gaits = List<Gait>()
  for eccentric in every_angle {
    run = run_on_air(standard, Setting { rod, eccentric })
    if gaits.last() != run.gait { gaits.push(run.gait) }
    way = run.progress[10].sign()
    shown = run.progress[..=run.shown_ms].map(degrees => way * degrees)
    if run.gait == :stalled {
      expect pauses(shown)
    } else {
      expect (run.gait == :forward) == (way > 0) and shown == shown.sorted()
      turn_began = shown.find_last_where(it => it <= shown[run_ms] - 360) else panic("no turn")
      expect (60_000 / (run_ms - turn_began) - run.rpm()).abs() <= 1
    }
  }

  // No engine stalls between two angles of its eccentric at which it runs the same way.
  expect gaits == [:stalled, :forward, :stalled, :backward, :stalled]
}

// Whether the wheel gets no further for a tenth of a second.
fn pauses(progress: [Int]) -> Bool {
  for ms in 100..progress.size {
    if progress[ms] <= progress[ms - 100] { return true }
  }

  false
}

test "whatever the dimensions, an engine that's said to run gets round" (sketch: Sketch) {
  for rod in [-30, -6, 0, 18] {
    for eccentric in 80..280 by 9 {
      run = run_on_air(sketch.dimensions(), Setting { rod, eccentric })
      if run.gait == :stalled { continue }
      expect run.rpm() > 0 and run.last_turn.all(sample => 0.0 < sample.rpm < 330.0)
    }
  }
}
