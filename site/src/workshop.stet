// The page's state, and everything that a person can do to it.
import ./rules/bench { Bench }
import ./rules/jobs { engine_for }

pub var bench = Bench(engine_for(:limp, 0))

pub fn turn(degrees: Int) { @bench.turn(degrees) }
