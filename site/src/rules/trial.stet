// A run on air, kept with the engine that made it, so that its verdict can't go to another.
import ./bench { Bench }
import ./debrief { Debrief }
import ./jobs { Engine, stock_jobs }
import ./verdict { judge, leads }

pub type Trial { pub readonly engine: Engine, pub readonly debrief: Debrief }
  claim @debrief.job == @engine.job

pub fn Trial.new(bench: Bench) -> Trial {
  claim result.speaks_for(bench)

  Trial { engine: bench.engine, debrief: Debrief(bench.engine.job, bench.setting) }
}

// Whether the debrief may be shown with this bench.
pub fn Trial.speaks_for(self, bench: Bench) -> Bool {
  claim if result {
    @engine == bench.engine and @debrief.setting == bench.setting
  }

  // A verdict that's shown is the one that this engine would get now, under its own job's limits.
  claim if result {
    @debrief.verdict == judge(leads(bench.dimensions(), bench.setting), bench.engine.job.limits())
  }

  @engine == bench.engine and @debrief.setting == bench.setting
}

// Adds the job's name to the names of those that have passed, if this run earned it.
pub fn Trial.enter_in(self, edit passed: List<Text>) {
  // No other job gains a pass, and none loses one.
  spec has_earned =
    judge(leads(@engine.job.dimensions(), @debrief.setting), @engine.job.limits()).passes
  claim every job in stock_jobs {
    passed.has(job.name()) == (old passed.has(job.name()) or (job == @engine.job and has_earned))
  }

  name = @engine.job.name()
  if @debrief.verdict.passes and not passed.has(name) { passed.push(name) }
}
