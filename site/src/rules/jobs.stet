// The engines that there are to set.
import ./angle { Angle, shortest_turn, turned }
import ./dimensions { Dimensions, standard }
import ./drawing { Drawing }
import ./linkage { Setting }
import ./verdict {
  Limits, advancing_adds_lead, judge, leads, reversed_means_trailing, timing_ignores_the_rod,
}

// The timing is right if both leads would be inside the limits under any balance that's allowed.
const running = Limits { least: 25, most: 70, apart: 10, margin: 10 }
const close = Limits { least: 40, most: 55, apart: 5, margin: 5 }
const exhibition = Limits { least: 40, most: 50, apart: 5, margin: 5 }

// The last is made from someone's own drawing, and each set of figures is a job of its own.
pub type Job = limp | sluggard | fresh | contrary | show | mine(Drawing)

// The five that come with the page.
pub const stock_jobs: List<Job> = [:limp, :sluggard, :fresh, :contrary, :show]

pub const own_title = "My engine"

// The name that a job goes by in the logbook, and its title.
table naming(job: Job) -> (Str, Str) {
  :limp     => ("limp", "The limp")
  :sluggard => ("sluggard", "The sluggard")
  :fresh    => ("fresh", "Fresh from the bench")
  :contrary => ("contrary", "The contrary engine")
  :show     => ("show", "Show day")
  :mine(_)  => ("mine", own_title)
}

pub fn Job.name(self) -> Str { naming(self).0 }

pub fn Job.title(self) -> Str { naming(self).1 }

pub table story(job: Job) -> Str {
  :limp     => "A year's work, and it runs: a big puff, then a little one. Find out why."
  :sluggard => "The beat is even, but each stroke starts before its air arrives."
  :fresh    => "Just put together, with the rod and the eccentric both set by guess."
  :contrary => "A friend swears that the gaps are right. Watch which way the valve moves."
  :show     => "A different engine each time, and a judge with a very good gauge."
  :mine(_)  => "The engine from your own drawing, set a little wrong in a new way each time."
}

pub fn Job.limits(self) -> Limits {
  match self {
    :limp | :sluggard => running
    :fresh | :contrary => close
    :show => exhibition
    :mine(drawing) => drawing.limits()
  }
}

pub fn Job.dimensions(self) -> Dimensions {
  if self is :mine(drawing) { drawing.dimensions } else { standard }
}

// Whether two jobs are one engine from a drawing, with two different ranges of leads.
pub fn Job.differs_only_in_leads(self, other: Job) -> Bool {
  self is :mine(one) and other is :mine(two) and one != two and one.is_same_engine(two)
}

pub fn Job.well_set(self) -> Setting {
  claim judge(leads(@dimensions(), result), @limits()).passes  // Every job can be passed.

  if self is :mine(drawing) { drawing.well_set() } else { Setting { rod: 0, eccentric: 126 } }
}

pub fn Job.next(self) -> Job? { stock_jobs.get((try stock_jobs.find(self)) + 1) }

// An engine as it arrives. The flywheel is keyed on anyhow, so its scale doesn't give away the dead
// centers: `wheel_zero` is what it reads at the head end's.
pub data Engine { job: Job, setting: Setting, wheel_zero: Angle, crank: Angle }

pub const lucky_draws = 360 * 16 * 16
pub type Luck = Int where 0 <= it < lucky_draws

// Only show day's engine and one from a drawing depend on luck.
pub fn engine_for(job: Job, luck: Luck) -> Engine {
  claim result.job == job
  claim if job is :show | :mine(_) {
    5 <= result.setting.rod.abs() <= 12
      and 5 <= shortest_turn(job.well_set().eccentric, result.setting.eccentric).abs() <= 12
  }

  (rod, eccentric, wheel_zero, crank) = match job {
    :limp => (-16, 126, 37, 70)
    :sluggard => (0, 108, 292, 240)
    :fresh => (11, 137, 153, 110)
    :contrary => (0, 234, 71, 285)
    :show | :mine(_) =>
      (astray(luck % 16), turned(job.well_set().eccentric, astray(luck / 16 % 16)), luck / 256, 95)
  }

  Engine { job, setting: Setting { rod, eccentric }, wheel_zero, crank }
}

// Spreads a draw from 0 to 15 over 5 to 12 steps in either direction.
fn astray(draw: Int) -> Int {
  if draw < 8 { draw - 12 } else { draw - 3 }
}

// An engine that passes is told of no fault. This depends on the jobs' limits: under others, a
// whole degree could give leads that pass and yet average too near a limit to be on time.
pub proof fn a_pass_has_no_fault(job: Job, setting: Setting) {
  spec verdict = judge(leads(job.dimensions(), setting), job.limits())
  claim verdict.passes == (verdict.balance == :equal and verdict.timing == :on_time)
}

// "Late" means that the eccentric has to be advanced to pass, and "early" that it has to be
// retarded, whatever is done to the rod. With "on time" it can stay where it is.
pub proof fn late_and_early_point_to_a_pass(job: Job, setting: Setting, passing: Setting) {
  require judge(leads(job.dimensions(), passing), job.limits()).passes

  spec timing = judge(leads(job.dimensions(), setting), job.limits()).timing
  claim if timing == :late { setting.eccentric < passing.eccentric }
  claim if timing == :early { passing.eccentric < setting.eccentric < 180 }
  claim if timing == :on_time {
    judge(leads(job.dimensions(), Setting { ..setting, rod: 0 }), job.limits()).passes
  }

  reversed_means_trailing(job.dimensions(), passing, job.limits())
  a_pass_has_no_fault(job, passing)
  if passing.eccentric <= setting.eccentric < 180 {
    advancing_adds_lead(job.dimensions(), passing, setting)
  }

  if setting.eccentric <= passing.eccentric {
    advancing_adds_lead(job.dimensions(), setting, passing)
  }
}
