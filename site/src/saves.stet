// All that the browser keeps: each engine as it was left, and which have passed. Every tab shares
// it, and it outlasts a reload.
//
// The sixth engine is kept apart, so that nothing that happens to it can cost the five their work.
// Only this file knows that.
import json { Json }
import storage
import ./rules/bench { Bench }
import ./rules/jobs { Job }
import ./rules/own_engine { OwnEngine }
import ./rules/trial { Trial }

// The five engines' work.
data Shelf { benches: Map<Job, Bench> = Map() }
Shelf is Json

// The names of those that have passed.
data Logbook { passed: List<Text> = [] }
Logbook is Json

// `on.news` runs whenever a saved engine may differ from the one that this tab is working on.
pub helper saved_engines(on.news) {
  live shelf = storage.slot("slide-valve-shelf", Shelf {}, on.outside_change: on.news())
  live logbook = storage.slot("slide-valve-logbook", Logbook {})
  live own = storage.slot("slide-valve-my-engine", OwnEngine(), on.outside_change: on.news())

  pub live own_drawing = @own.value.drawing()

  // There's one place for an engine from a drawing, so what's kept there may have newer figures.
  pub fn bench_for(job: Job) -> Bench? {
    if job is :mine(_) { @own.value.bench } else { @shelf.value.benches.get(job) }
  }

  pub fn has_passed(job: Job) -> Bool {
    if job is :mine(_) { @own.value.has_passed(job) } else { @logbook.value.passed.has(job.name()) }
  }

  pub fn keep(take bench: Bench) {
    if bench.engine.job is :mine(_) {
      change_own(it => it.keep(bench))
    } else {
      @shelf.change(it => it.benches[bench.engine.job] = bench)
    }
  }

  // A run that fails writes nothing.
  pub fn record(ended: Trial, take bench: Bench) {
    if not ended.debrief.verdict.passes { return }
    if ended.engine.job is :mine(_) {
      change_own(it => {
        if it.bench is none { it.keep(bench) }  // The browser's storage may have been cleared.
        it.record(ended)
      })
    } else {
      @logbook.change(it => ended.enter_in(edit it.passed))
    }
  }

  pub fn redraw(fresh: Bench) { change_own(it => it.redraw(fresh)) }

  // What's then saved may not be what's on the bench, since its figures may be new, from this tab
  // or from one that it hadn't yet heard from.
  fn change_own(change: pure fn(edit OwnEngine)) {
    @own.change(change)
    on.news()
  }
}
