// An engine on the bench, and all that has been done to it.
import ./angle { Angle, turned }
import ./jobs { Engine }
import ./linkage { Setting }

pub type Bench {
  pub readonly engine: Engine,
  pub readonly crank: Angle,
  pub readonly setting: Setting,
}

pub fn Bench.new(engine: Engine) -> Bench {
  Bench { engine, crank: engine.crank, setting: engine.setting }
}

pub fn Bench.turn(edit self, degrees: Int) {
  claim identical(self, Bench { ..old self, crank: turned(old @crank, degrees) })
  claim if degrees % 360 == 0 { identical(self, old self) }

  @crank = turned(@crank, degrees)
}

// What the scale on the flywheel's rim reads when the crank is at this angle.
pub fn Bench.on_scale(self, crank: Angle) -> Angle { turned(crank, @engine.wheel_zero) }
