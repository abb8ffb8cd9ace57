// Which jobs have been passed. It's the only thing that outlasts a reload.
import json { Json }
import storage
import ./rules/jobs { Job }

data Logbook { passed: List<Text> = [] }
Logbook is Json

live saved = storage.slot("slide-valve-logbook", Logbook {})

pub fn has_passed(job: Job) -> Bool { @saved.value.passed.has(job.name) }

pub fn record_pass(job: Job) {
  @saved.change(it => if not it.passed.has(job.name) { it.passed.push(job.name) })
}

pub fn first_to_do() -> Job {
  Job.all.first_where(job => not has_passed(job)) else Job.show
}
