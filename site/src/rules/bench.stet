// An engine on the bench, and all that has been done to it.
import ./angle { Angle, turned }
import ./dead_centers { Mark, by_eye, check_first_scribe, halfway }
import ./jobs { Engine }
import ./linkage { End, Setting }

pub type Bench {
  pub readonly engine: Engine,
  pub readonly crank: Angle,
  pub readonly setting: Setting,
  // The first of a pair of scribes, until the second is made.
  pub readonly scribe: Angle? = none,
  head_mark: Mark? = none,
  crank_mark: Mark? = none,
}

pub fn Bench.new(engine: Engine) -> Bench {
  Bench { engine, crank: engine.crank, setting: engine.setting }
}

pub fn Bench.turn(edit self, degrees: Int) {
  claim identical(self, Bench { ..old self, crank: turned(old @crank, degrees) })
  claim if degrees % 360 == 0 { identical(self, old self) }

  @crank = turned(@crank, degrees)
}

// What the scale on the flywheel's rim reads when the crank is at this angle.
pub fn Bench.on_scale(self, crank: Angle) -> Angle { turned(crank, @engine.wheel_zero) }

pub fn Bench.mark(self, end: End) -> Mark? {
  if end == :head { @head_mark } else { @crank_mark }
}

pub fn Bench.has_both_marks(self) -> Bool { @head_mark is not none and @crank_mark is not none }

// The second scribe of a pair marks a dead center.
pub fn Bench.scribe_here(edit self) {
  claim if fails { identical(self, old self) }

  if @scribe is some(first) {
    @set_mark(halfway(first, @crank))
  } else {
    check_first_scribe(@crank)
    @scribe = @crank
  }
}

pub fn Bench.rub_out_scribe(edit self) { @scribe = none }

pub fn Bench.mark_by_eye(edit self) {
  claim if fails { identical(self, old self) }

  @set_mark(by_eye(@crank))
}

fn Bench.set_mark(edit self, mark: Mark) {
  if mark.end == :head { @head_mark = mark } else { @crank_mark = mark }
  @scribe = none
}
