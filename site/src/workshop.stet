// The page's state, and everything that a person can do to it.
import ./rules/angle { Angle, shortest_turn }
import ./rules/bench { Bench }
import ./rules/dead_centers { Refusal }
import ./rules/jobs { engine_for }
import ./rules/linkage { End }

pub table Step | title: Str {
  find         | "Find the ends"
  set          | "Set the valve"
}

pub var step = Step.find

pub var bench = Bench(engine_for(:limp, 0))

// Why the last scribe or mark was refused. It lasts until the next thing is done.
pub var refusal: Refusal? = none

pub fn go_to(step: Step) {
  @refusal = none
  @step = step
}

pub fn turn(degrees: Int) {
  turn_to_mark.stop()
  @refusal = none
  @bench.turn(degrees)
}

pub action turn_to_mark(end: End) {
  restart if running

  mark = @bench.mark(end) else return
  await wind_to(mark.crank)
}

// Turns the wheel as a hand would, slowing as it arrives.
fn wind_to(crank: Angle) {
  while @bench.crank != crank {
    left = shortest_turn(@bench.crank, crank)
    @bench.turn(left / 6 + left.sign())
    _ = await Window.next_frame()
  }
}

pub fn scribe() {
  @refusal = none
  @bench.scribe_here() catch why { @refusal = why }
}

pub fn rub_out() {
  @refusal = none
  @bench.rub_out_scribe()
}

pub fn mark_by_eye() {
  @refusal = none
  @bench.mark_by_eye() catch why { @refusal = why }
}

pub fn measure(end: End) { @bench.measure(end) }

pub fn lengthen_rod(notches: i8) { @bench.lengthen_rod(notches) }

pub fn advance_eccentric(degrees: Int) { @bench.advance_eccentric(degrees) }
