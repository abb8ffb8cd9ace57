// All that's kept of the engine from someone's own drawing. Its figures, its work and its pass are
// one value, so that no save can leave a pass beside figures that didn't earn it.
import json { Json }
import ./bench { Bench, is_carried_over }
import ./drawing { Drawing }
import ./jobs { Engine, Job }
import ./trial { Trial }
import ./verdict { judge, leads }

pub type OwnEngine {
  pub readonly bench: Bench? = none,
  is_passed: Bool = false,
  // The ranges of leads that had passed when they were left for another.
  passes_set_aside: List<Job> = [],
}
  claim if @bench is some(kept) { kept.engine.job is :mine(_) } else { not @is_passed }

pub OwnEngine is Json

pub fn OwnEngine.new() -> OwnEngine { OwnEngine {} }

pub fn OwnEngine.drawing(self) -> Drawing? {
  if @bench is some(kept) and kept.engine.job is :mine(drawing) { drawing } else { none }
}

fn OwnEngine.is_for(self, job: Job) -> Bool { @bench is some(kept) and kept.engine.job == job }

pub fn OwnEngine.has_passed(self, job: Job) -> Bool {
  claim if result { job is :mine(drawing) and @drawing() == drawing }

  @is_passed and @is_for(job)
}

// Whether these figures have a pass, either on show or set aside.
spec fn holds_pass(own: OwnEngine, job: Job) -> Bool {
  own.has_passed(job) or own.passes_set_aside.has(job)
}

// Takes up the figures of a new engine. If they're the same, nothing changes, and if only the leads
// differ, the engine that's here is kept in its place.
pub fn OwnEngine.redraw(edit self, fresh: Bench) {
  require fresh.engine.job is :mine(_)
  claim if old @is_for(fresh.engine.job) {
    identical(self, old self)
  } else if old @bench is some(was) and fresh.engine.job.differs_only_in_leads(was.engine.job) {
    @bench is some(now)
      and is_carried_over(was, now, fresh.engine.job)
      and @has_passed(fresh.engine.job) == holds_pass(old self, fresh.engine.job)
      and every job: Job { holds_pass(self, job) == holds_pass(old self, job) }
  } else {
    @bench == fresh and every job: Job { not holds_pass(self, job) }
  }

  // Whatever the leads, an engine whose parts are the same loses none of its work.
  claim if old @bench is some(was) and was.dimensions() == fresh.dimensions() {
    @bench is some(now) and is_carried_over(was, now, fresh.engine.job)
  }

  next = fresh.engine.job
  if @bench is some(kept) and next.differs_only_in_leads(kept.engine.job) {
    left = kept.engine.job
    if @is_passed and not @passes_set_aside.has(left) { @passes_set_aside.push(left) }
    @is_passed = @passes_set_aside.has(next)
    @bench = kept.with_leads_of(next)
  } else if not @is_for(next) {
    self = OwnEngine { bench: fresh }
  }
}

// Whether this is the engine that's kept, as it was before its leads were changed.
fn OwnEngine.has_new_leads_for(self, engine: Engine) -> Bool {
  @bench is some(kept)
    and kept.engine.job.differs_only_in_leads(engine.job)
    and kept.engine == Engine { ..engine, job: kept.engine.job }
}

// A tab may not yet have heard of new figures. If those are only new leads, its work is kept under
// them. Otherwise it's dropped, and so is an engine that it has drawn afresh for the old leads.
pub fn OwnEngine.keep(edit self, latest: Bench) {
  require latest.engine.job is :mine(_)
  claim every job: Job { @has_passed(job) == (old self).has_passed(job) }
  claim @passes_set_aside == old @passes_set_aside
  claim if old @bench is not none { @drawing() == old @drawing() }
  claim if old @bench is none or old @is_for(latest.engine.job) {
    @bench == latest
  } else if old @bench is some(was) and old @has_new_leads_for(latest.engine) {
    @bench is some(now) and is_carried_over(latest, now, was.engine.job)
  } else {
    identical(self, old self)
  }

  if @bench is none or @is_for(latest.engine.job) {
    @bench = latest
  } else if @bench is some(kept) and @has_new_leads_for(latest.engine) {
    @bench = latest.with_leads_of(kept.engine.job)
  }
}

pub fn OwnEngine.record(edit self, ended: Trial) {
  claim @bench == old @bench and @passes_set_aside == old @passes_set_aside

  // Figures gain a pass just when they're the saved ones, and a run with them has earned it.
  claim every job: Job {
    @has_passed(job)
      == ((old self).has_passed(job)
        or (job == ended.engine.job
          and @is_for(job)
          and judge(leads(job.dimensions(), ended.debrief.setting), job.limits()).passes))
  }

  if ended.debrief.verdict.passes and @is_for(ended.engine.job) { @is_passed = true }
}
