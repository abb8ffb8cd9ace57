// The page's state, and everything that a person can do to it.
import ./rules/bench { Bench }
import ./rules/dead_centers { Refusal }
import ./rules/jobs { engine_for }

pub var bench = Bench(engine_for(:limp, 0))

// Why the last scribe or mark was refused. It lasts until the next thing is done.
pub var refusal: Refusal? = none

pub fn turn(degrees: Int) {
  @refusal = none
  @bench.turn(degrees)
}

pub fn scribe() {
  @refusal = none
  @bench.scribe_here() catch why { @refusal = why }
}

pub fn rub_out() {
  @refusal = none
  @bench.rub_out_scribe()
}

pub fn mark_by_eye() {
  @refusal = none
  @bench.mark_by_eye() catch why { @refusal = why }
}
