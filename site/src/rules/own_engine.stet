// All that's kept of the engine from someone's own drawing. Its figures, its work and its passes
// are one value, so that no save can leave a pass beside figures that didn't earn it.
import json { Json }
import ./bench { Bench, is_carried_over }
import ./drawing { Drawing }
import ./jobs { Engine, Job }
import ./trial { Trial }
import ./verdict { judge, leads }

pub type OwnEngine {
  pub readonly bench: Bench? = none,
  // Each range of leads that this engine has passed with. Only the present one's pass is shown.
  passes: List<Job> = [],
}
  claim if @bench is some(kept) { kept.engine.job is :mine(_) } else { @passes.is_empty() }

pub OwnEngine is Json {
  is_saved = true
  version = 2
  fn upgrade(take old: OwnEngineV1) -> OwnEngine { old.upgraded() }
}

pub fn OwnEngine.new() -> OwnEngine { OwnEngine {} }

pub fn OwnEngine.drawing(self) -> Drawing? {
  if @bench is some(kept) and kept.engine.job is :mine(drawing) { drawing } else { none }
}

fn OwnEngine.is_for(self, job: Job) -> Bool { @bench is some(kept) and kept.engine.job == job }

pub fn OwnEngine.has_passed(self, job: Job) -> Bool {
  claim if result { job is :mine(drawing) and @drawing() == drawing }

  @is_for(job) and @passes.has(job)
}

// Takes up the figures of a new engine. If they're the same, nothing changes, and if only the leads
// differ, the engine that's here is kept in its place.
pub fn OwnEngine.redraw(edit self, fresh: Bench) {
  require fresh.engine.job is :mine(_)
  claim if old @is_for(fresh.engine.job) {
    identical(self, old self)
  } else if old @bench is some(was) and fresh.engine.job.differs_only_in_leads(was.engine.job) {
    @bench is some(now)
      and is_carried_over(was, now, fresh.engine.job)
      and @has_passed(fresh.engine.job) == (old @passes).has(fresh.engine.job)
      and @passes == old @passes
  } else {
    @bench == fresh and @passes.is_empty()
  }

  // Whatever the leads, an engine whose parts are the same loses none of its work.
  claim if old @bench is some(was) and was.dimensions() == fresh.dimensions() {
    @bench is some(now) and is_carried_over(was, now, fresh.engine.job)
  }

  // One with any other dimension gets none of the old one's work or passes.
  claim if old @bench is some(was) and was.dimensions() != fresh.dimensions() {
    @bench == fresh and @passes.is_empty()
  }

  next = fresh.engine.job
  if @bench is some(kept) and next.differs_only_in_leads(kept.engine.job) {
    @bench = kept.with_leads_of(next)
  } else if not @is_for(next) {
    self = OwnEngine { bench: fresh }
  }
}

// Whether this is the engine that's kept, as it was before its leads were changed.
fn OwnEngine.has_new_leads_for(self, engine: Engine) -> Bool {
  @bench is some(kept)
    and kept.engine.job.differs_only_in_leads(engine.job)
    and kept.engine == Engine { ..engine, job: kept.engine.job }
}

// A tab may not yet have heard of new figures. If those are only new leads, its work is kept under
// them. Otherwise it's dropped, and so is an engine that it has drawn afresh for the old leads.
pub fn OwnEngine.keep(edit self, latest: Bench) {
  require latest.engine.job is :mine(_)
  claim every job: Job { @has_passed(job) == (old self).has_passed(job) }
  claim @passes == old @passes
  claim if old @bench is not none { @drawing() == old @drawing() }
  claim if old @bench is none or old @is_for(latest.engine.job) {
    @bench == latest
  } else if old @bench is some(was) and old @has_new_leads_for(latest.engine) {
    @bench is some(now) and is_carried_over(latest, now, was.engine.job)
  } else {
    identical(self, old self)
  }

  if @bench is none or @is_for(latest.engine.job) {
    @bench = latest
  } else if @bench is some(kept) and @has_new_leads_for(latest.engine) {
    @bench = latest.with_leads_of(kept.engine.job)
  }
}

pub fn OwnEngine.record(edit self, ended: Trial) {
  claim @bench == old @bench
  claim every job: Job {
    if not @is_for(job) { @passes.has(job) == (old @passes).has(job) }
  }

  // Figures gain a pass just when they're the saved ones, and a run with them has earned it.
  claim every job: Job {
    @has_passed(job)
      == ((old self).has_passed(job)
        or (job == ended.engine.job
          and @is_for(job)
          and judge(leads(job.dimensions(), ended.debrief.setting), job.limits()).passes))
  }

  job = ended.engine.job
  if ended.debrief.verdict.passes and @is_for(job) and not @passes.has(job) { @passes.push(job) }
}

// The record as earlier pages saved it, with the present range's pass apart from the others.
type OwnEngineV1 { bench: Bench? = none, is_passed: Bool = false, passes_set_aside: List<Job> = [] }
  claim if @bench is some(kept) { kept.engine.job is :mine(_) } else { not @is_passed }

pub OwnEngineV1 is Json

fn OwnEngineV1.upgraded(self) -> OwnEngine {
  claim result.bench == @bench
  claim if @bench is some(kept) {
    result.has_passed(kept.engine.job) == @is_passed and every job: Job {
      job == kept.engine.job or result.passes.has(job) == @passes_set_aside.has(job)
    }
  }

  kept = @bench else return OwnEngine()
  var passes = @passes_set_aside.filter(job => job != kept.engine.job)
  if @is_passed { passes.push(kept.engine.job) }
  OwnEngine { bench: kept, passes }
}
