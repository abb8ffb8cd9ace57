// The page's state, and everything that a person can do to it.
import ./playback
import ./rules/bench { Bench }
import ./rules/dead_centers { Refusal }
import ./rules/debrief { Debrief }
import ./rules/drawing { Drawing }
import ./rules/jobs { Job, engine_for, lucky_draws, stock_jobs }
import ./rules/linkage { End }
import ./rules/trial { Trial }
import ./saves { saved_engines }
import ./sound

pub table Step | title: Str {
  find         | "Find the ends"
  set          | "Set the valve"
  run          | "Run on air"
}

live store = saved_engines(on.news: catch_up())
pub live own_drawing = @store.own_drawing
pub live has_own_passed = @own_drawing is some(drawing) and has_passed(:mine(drawing))

pub var bench = bench_for(first_to_do())

pub var step = first_step(@bench)

// Whether the figures for someone's own engine are showing, in place of the bench.
pub var is_at_board = false

// Why the last scribe or mark was refused. It lasts until the next thing is done.
pub var refusal: Refusal? = none

// The latest run. Its debrief shows only while the engine is still set as it was then.
var trial: Trial? = none
pub live is_on_air = turn_on_air.running
live is_trial_current = @trial is some(latest) and latest.speaks_for(@bench)
live has_debrief = @step == :run and not @is_on_air and @is_trial_current
pub live debrief = if @has_debrief { @trial?.debrief } else { none }

// A verdict on the page is about the engine on the bench, as it's now set.
tested claim if @debrief is some(shown) {
  shown.setting == @bench.setting and shown.job == @bench.engine.job
}

// A run that's shown to have passed has earned its engine a pass in the list.
tested claim if @debrief is some(shown) and shown.verdict.passes {
  has_passed(shown.job) and (shown.job is not :mine(_) or @has_own_passed)
}

// An engine can't be adjusted or swapped while it runs.
tested claim if @is_on_air { @is_trial_current and not @is_at_board }

// What's saved is never behind the bench, though a turn of the wheel isn't worth a save.
tested claim if @store.bench_for(@bench.engine.job) is some(kept) { kept.has_same_work(@bench) }

pub fn has_passed(job: Job) -> Bool { @store.has_passed(job) }

fn first_to_do() -> Job {
  stock_jobs.first_where(job => not has_passed(job)) else Job.show
}

fn new_bench(job: Job) -> Bench { Bench(engine_for(job, Random.below(lucky_draws))) }

fn bench_for(job: Job) -> Bench { @store.bench_for(job) else new_bench(job) }

fn first_step(start: Bench) -> Step {
  if start.has_both_marks() { :set } else { :find }
}

pub fn save_bench() { @store.keep(@bench) }

pub fn save_drawing(drawing: Drawing) { @store.redraw(new_bench(:mine(drawing))) }

// Takes up new figures, or another tab's work, which the next save here would otherwise undo.
fn catch_up() {
  kept = @store.bench_for(@bench.engine.job) else return

  // New leads alone leave this tab's wheel and step where they are, though neither has been saved.
  if kept.engine.job.differs_only_in_leads(@bench.engine.job) {
    @bench = @bench.with_leads_of(kept.engine.job)
    shut_off_air()
  }

  if not kept.has_same_work(@bench) { put_on_bench(kept) }
}

pub fn choose(job: Job) {
  @is_at_board = false
  if job == @bench.engine.job { return }
  save_bench()
  put_on_bench(bench_for(job))
}

pub fn choose_my_engine() {
  if @own_drawing is some(drawing) { choose(:mine(drawing)) } else { open_board() }
}

pub fn open_board() {
  turn_to_mark.stop()
  shut_off_air()
  @is_at_board = true
}

pub fn start_over() {
  put_on_bench(new_bench(@bench.engine.job))
  save_bench()
}

fn put_on_bench(next: Bench) {
  turn_to_mark.stop()
  go_to(first_step(next))
  @trial = none
  @bench = next
}

pub fn go_to(step: Step) {
  if step != :run { shut_off_air() }
  @refusal = none
  @step = step
}

pub fn turn(degrees: Int) {
  if @is_on_air { return }
  turn_to_mark.stop()
  @refusal = none
  @bench.turn(degrees)
}

pub action turn_to_mark(end: End) {
  restart if running

  mark = @bench.mark(end) else return
  await playback.wind(@bench.crank, mark.crank, degrees => @bench.turn(degrees))
}

pub fn scribe() {
  @refusal = none
  @bench.scribe_here() catch why { @refusal = why }
  save_bench()
}

pub fn rub_out() {
  @refusal = none
  @bench.rub_out_scribe()
  save_bench()
}

pub fn mark_by_eye() {
  @refusal = none
  @bench.mark_by_eye() catch why { @refusal = why }
  save_bench()
}

pub fn measure(end: End) {
  @bench.measure(end)
  save_bench()
}

pub fn lengthen_rod(notches: i8) {
  @bench.lengthen_rod(notches)
  save_bench()
}

pub fn advance_eccentric(degrees: Int) {
  @bench.advance_eccentric(degrees)
  save_bench()
}

pub action turn_on_air() {
  skip if running

  turn_to_mark.stop()
  sound.wake()
  started = Trial(@bench)
  @trial = started
  await playback.play(started.debrief, @bench.crank, degrees => @bench.turn(degrees))
  log_result()
}

// A run that's cut short has the same verdict as one that's watched to its end.
pub fn shut_off_air() {
  if not @is_on_air { return }
  turn_on_air.stop()
  log_result()
}

pub fn log_result() {
  ended = @trial else return
  @store.record(ended, @bench)

  // If the figures changed during a run it earns nothing, and has no verdict even if they come
  // back.
  job = ended.engine.job
  if @store.bench_for(job) is some(kept) and kept.engine.job != job { @trial = none }
}
