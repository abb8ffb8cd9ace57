// A pretend run on compressed air. The ports fill and empty each end of the cylinder, and the
// difference in pressure drives a flywheel against friction. Nothing here knows what a good setting
// is: a limp, a stall or a run backward all come out of the linkage.
//
// Pressures are in atmospheres and volumes in strokes. The other constants were chosen to give a
// slow beat that can be watched, and aren't those of any real engine.
import ./angle { Angle, every_angle, turned }
import ./dimensions { Dimensions }
import ./linkage { End, Setting, piston }
import ./ports { Openings, openings }

pub const supply = 3.5
const clearance = 0.25
const flow_per_micrometer = 0.003
const inertia = 0.035
const friction = 0.05
const drag = 0.025

// The engine is started near the middle of its stroke, with a flick of so many radians a second.
pub const starting_crank: Angle = 90
const flick = 7.0

pub const run_ms = 7_000
const steps_per_ms = 2
const step_seconds = 0.001 / F64(steps_per_ms)

// How the engine was going as its crank last passed an angle.
pub data Sample { rpm: F64 = 0.0, head: F64 = 1.0, crank: F64 = 1.0 }

pub fn Sample.pressure(self, end: End) -> F64 {
  if end == :head { @head } else { @crank }
}

pub type Gait = forward | backward | stalled

pub data Run {
  dimensions: Dimensions,
  // The whole degrees turned by each millisecond.
  progress: List<Int>,
  gait: Gait,
  // How much of the run is played back. A stalled engine is soon given up on.
  shown_ms: Int,
  // There's a sample for each angle. They make up a steady turn unless the engine stalled.
  last_turn: List<Sample>,
}

pub fn volume(dimensions: Dimensions, crank: Angle, end: End) -> F64 {
  swept = F64(piston(dimensions, crank)) / F64(dimensions.stroke())
  clearance + (if end == :head { swept } else { 1.0 - swept })
}

// One end of the cylinder. Its air is what its pressure would be in a volume of 1.
type Chamber { air: F64, volumes: List<F64>, ports: List<Openings> }

fn Chamber.new(dimensions: Dimensions, setting: Setting, end: End) -> Chamber {
  Chamber {
    air: volume(dimensions, starting_crank, end),
    volumes: every_angle.map(crank => volume(dimensions, crank, end)),
    ports: every_angle.map(crank => openings(dimensions, setting, crank, end)),
  }
}

// Lets air in or out for one step, and returns the pressure.
fn Chamber.breathe(edit self, crank: Angle) -> F64 {
  pressure = @air / @volumes[crank]
  Openings { admission, exhaust } = @ports[crank]
  inflow = F64(admission) * (supply - pressure) - F64(exhaust) * (pressure - 1.0)
  @air += inflow * flow_per_micrometer * step_seconds
  pressure
}

// How far the piston moves for each radian that the crank turns.
fn leverage(dimensions: Dimensions, crank: Angle) -> F64 {
  (volume(dimensions, turned(crank, 1), :head) - volume(dimensions, turned(crank, -1), :head))
    / 2.0.to_radians()
}

// Friction can stop the wheel, but can't turn it the other way.
fn next_speed(speed: F64, torque: F64) -> F64 {
  driven = speed + (torque - drag * speed) / inertia * step_seconds
  driven.sign() * max(driven.abs() - friction / inertia * step_seconds, 0.0)
}

pub fn run_on_air(dimensions: Dimensions, setting: Setting) -> Run {
  leverages = every_angle.map(crank => leverage(dimensions, crank))
  var head = Chamber(dimensions, setting, :head), crank_end = Chamber(dimensions, setting, :crank)

  // A hand helps the wheel the way that the eccentric leads. The ports don't always show which way
  // that is, since both may be shut here.
  way = if setting.eccentric < 180 { 1.0 } else { -1.0 }
  var radians = 0.0, speed = way * flick
  var stopped_at: Int? = none
  var progress = List<Int>(), last_turn = List.filled(360, Sample {})
  for step in 0..=run_ms * steps_per_ms {
    degrees = radians.to_degrees().round().to_int() else panic("drag limits the speed")
    if step % steps_per_ms == 0 { progress.push(degrees) }
    crank = turned(starting_crank, degrees)
    sample = Sample {
      rpm: speed.to_degrees().abs() / 6.0,
      head: head.breathe(crank),
      crank: crank_end.breathe(crank),
    }

    last_turn[crank] = sample
    speed = next_speed(speed, (sample.head - sample.crank) * leverages[crank])
    radians += speed * step_seconds
    if stopped_at is none and way * speed <= 0.0 { stopped_at = step / steps_per_ms }
  }

  // One that creeps along a barely open port, and never gets round, has as good as stopped.
  if stopped_at is none and progress[run_ms].abs() < 360 { stopped_at = run_ms }

  // An engine that has stopped once has stalled, even if it kicks back and then lurches on.
  if stopped_at is some(ms) {
    return Run {
      dimensions,
      progress,
      gait: :stalled,
      shown_ms: min(ms + 1_000, run_ms),
      last_turn,
    }
  }

  Run {
    dimensions,
    progress,
    gait: if way > 0.0 { :forward } else { :backward },
    shown_ms: run_ms,
    last_turn,
  }
}

pub fn Run.crank_at(self, ms: Int) -> Angle { turned(starting_crank, @progress[ms]) }

// The average speed over the last turn.
pub fn Run.rpm(self) -> Int {
  if @gait == :stalled { return 0 }
  began = @progress.find_last_where(degrees => (@progress[run_ms] - degrees).abs() >= 360)
  turn_ms = run_ms - (began else panic("an engine that never stops gets round"))
  (60_000 + turn_ms / 2) / turn_ms
}

// The work that an end's air does in a forward turn, which is the area of its indicator diagram.
fn Run.work(self, end: End) -> F64 {
  every_angle.sum(crank => {
    growth =
      volume(@dimensions, turned(crank, 1), end) - volume(@dimensions, turned(crank, -1), end)
    @last_turn[crank].pressure(end) * growth / 2.0
  })
}

// The percentage of the work that an end does, whichever way the engine runs. The two shares make
// 100.
pub fn Run.share(self, end: End) -> Int {
  head = (100.0 * @work(:head) / (@work(:head) + @work(:crank))).round().to_int_clamped(0, 100)
  if end == :head { head } else { 100 - head }
}
