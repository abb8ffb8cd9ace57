// Which jobs have been passed.
import json { Json }
import storage
import ./rules/jobs { Job, stock_jobs }
import ./rules/trial { Trial }

data Logbook { passed: List<Text> = [] }
Logbook is Json

live saved = storage.slot("slide-valve-logbook", Logbook {})

pub fn has_passed(job: Job) -> Bool { @saved.value.passed.has(job.name()) }

// A run that fails writes nothing.
pub fn record(ended: Trial) {
  if ended.debrief.verdict.passes { @saved.change(it => ended.enter_in(edit it.passed)) }
}

pub fn first_to_do() -> Job {
  stock_jobs.first_where(job => not has_passed(job)) else Job.show
}
