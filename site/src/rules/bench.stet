// An engine on the bench, and all that has been done to it.
import json { Json }
import ./angle { Angle, turned }
import ./dead_centers {
  Mark, by_eye, check_first_scribe, halfway, is_a_pair, is_in_scribing_band, nearer_end,
}
import ./dimensions { Dimensions }
import ./jobs { Engine, Job }
import ./linkage { End, Notches, Setting, most_notches }
import ./verdict { Leads, Reading, gauge, leads }

// A reading, with the state of the engine when it was taken.
pub data Note { setting: Setting, crank: Angle, end: End, reading: Reading }

pub type Bench {
  pub readonly engine: Engine,
  pub readonly crank: Angle,
  pub readonly setting: Setting,
  // The first of a pair of scribes, until the second is made.
  pub readonly scribe: Angle? = none,
  head_mark: Mark? = none,
  crank_mark: Mark? = none,
  pub readonly notes: List<Note> = [],
}
  claim every note in @notes {
    note.reading == gauge(@engine.job.dimensions(), note.setting, note.crank, note.end)
  }
  claim is_sound(@head_mark, :head) and is_sound(@crank_mark, :crank)
  claim if @scribe is some(first) { is_in_scribing_band(@engine.job.dimensions(), first) }

// A saved bench that breaks those claims can't be read.
pub Bench is Json

// A mark is kept under its own end, and if it was scribed it's exactly on that dead center.
spec fn is_sound(kept: Mark?, end: End) -> Bool {
  mark = kept else return true
  mark.end == end and (mark.method == :by_eye or mark.crank == end.dead_center)
}

pub fn Bench.new(engine: Engine) -> Bench {
  claim result.engine == engine and result.setting == engine.setting
  claim result.notes.is_empty() and result.mark(:head) is none and result.mark(:crank) is none

  Bench { engine, crank: engine.crank, setting: engine.setting }
}

pub fn Bench.dimensions(self) -> Dimensions { @engine.job.dimensions() }

pub fn Bench.turn(edit self, degrees: Int) {
  claim identical(self, Bench { ..old self, crank: turned(old @crank, degrees) })
  claim if degrees % 360 == 0 { identical(self, old self) }

  @crank = turned(@crank, degrees)
}

// Whether two benches differ in nothing but where the wheel stands.
pub fn Bench.has_same_work(self, other: Bench) -> Bool {
  Bench { ..self, crank: other.crank } == other
}

// Whether `now` is `was` under this job, with the same arrival, wheel, setting, marks and notes.
pub spec fn is_carried_over(was: Bench, now: Bench, job: Job) -> Bool {
  now.engine == Engine { ..was.engine, job }
    and (now.crank, now.setting, now.scribe) == (was.crank, was.setting, was.scribe)
    and (now.head_mark, now.crank_mark) == (was.head_mark, was.crank_mark)
    and now.notes == was.notes
}

pub fn Bench.with_leads_of(self, job: Job) -> Bench {
  require job.differs_only_in_leads(@engine.job)
  claim is_carried_over(self, result, job)

  // Nothing has to be marked or measured again.
  claim every end: End {
    result.mark(end) == @mark(end) and result.lead(end) == @lead(end)
  }

  Bench { ..self, engine: Engine { ..@engine, job } }
}

// What the scale on the flywheel's rim reads when the crank is at this angle.
pub fn Bench.on_scale(self, crank: Angle) -> Angle { turned(crank, @engine.wheel_zero) }

pub fn Bench.mark(self, end: End) -> Mark? {
  claim is_sound(result, end)

  if end == :head { @head_mark } else { @crank_mark }
}

pub fn Bench.has_both_marks(self) -> Bool { @head_mark is not none and @crank_mark is not none }

// Whether both ends are scribed, so that the marks are on the true dead centers.
pub fn Bench.is_scribed(self) -> Bool {
  claim result == every end: End { @mark(end) is some(mark) and mark.method == :scribed }

  @mark(:head)?.method == :scribed and @mark(:crank)?.method == :scribed
}

// Whether `now` is `was` with this mark made, and any first scribe used up. The other end's mark,
// the notes and the engine are just as they were.
spec fn has_gained(was: Bench, now: Bench, mark: Mark) -> Bool {
  now.mark(mark.end) == mark
    and now.mark(mark.end.other()) == was.mark(mark.end.other())
    and identical(now, Bench {
      ..was,
      scribe: none,
      head_mark: now.head_mark,
      crank_mark: now.crank_mark,
    })
}

// The second scribe of a pair marks a dead center.
pub fn Bench.scribe_here(edit self) {
  claim if fails { identical(self, old self) }

  // A first scribe is taken anywhere in the band, and marks nothing.
  claim if old @scribe is none { succeeds == is_in_scribing_band(@dimensions(), old @crank) }
  claim if old @scribe is none and succeeds {
    identical(self, Bench { ..old self, scribe: old @crank })
  }

  // A second is taken if it makes a pair, and marks the end that the piston is near.
  spec end = nearer_end(old @dimensions(), old @crank)
  claim if old @scribe is some(first) { succeeds == is_a_pair(@dimensions(), first, old @crank) }
  claim if old @scribe is not none and succeeds {
    has_gained(old self, self, Mark { end, crank: end.dead_center, method: :scribed })
  }

  if @scribe is some(first) {
    @set_mark(halfway(@dimensions(), first, @crank))
  } else {
    check_first_scribe(@dimensions(), @crank)
    @scribe = @crank
  }
}

pub fn Bench.rub_out_scribe(edit self) {
  claim identical(self, Bench { ..old self, scribe: none })

  @scribe = none
}

pub fn Bench.mark_by_eye(edit self) {
  claim if fails { identical(self, old self) }
  claim if by_eye(@dimensions(), old @crank) returns mark {
    succeeds and has_gained(old self, self, mark)
  } else {
    fails
  }

  @set_mark(by_eye(@dimensions(), @crank))
}

fn Bench.set_mark(edit self, mark: Mark) {
  proved require is_sound(mark, mark.end)

  if mark.end == :head { @head_mark = mark } else { @crank_mark = mark }
  @scribe = none
}

pub fn Bench.is_at_mark(self, end: End) -> Bool {
  claim result == (@mark(end) is some(mark) and mark.crank == @crank)

  @mark(end)?.crank == @crank
}

// Measures a port, if the wheel is at that end's mark and the notes don't have that reading yet.
pub fn Bench.measure(edit self, end: End) {
  claim identical(self, Bench { ..old self, notes: @notes })
  claim if not old @is_at_mark(end) { identical(self, old self) }

  // At the mark there's always a reading. It's the only note that's added, and none is lost.
  spec reading = gauge(old @dimensions(), old @setting, old @crank, end)
  spec taken = Note { setting: old @setting, crank: old @crank, end, reading }
  claim if old @is_at_mark(end) { @lead(end) == reading }
  claim @notes == old @notes or @notes == old @notes + [taken]

  if not @is_at_mark(end) { return }
  note = Note {
    setting: @setting,
    crank: @crank,
    end,
    reading: gauge(@dimensions(), @setting, @crank, end),
  }

  if @notes.last() != note { @notes.push(note) }
}

// The lead that has been measured at this end, unless an adjustment or a new mark has outdated it.
pub fn Bench.lead(self, end: End) -> Reading? {
  claim if result is some(reading) {
    @mark(end) is some(mark) and reading == gauge(@dimensions(), @setting, mark.crank, end)
  }

  // There's a lead just when this end was measured at this mark, with the engine set as it is now.
  claim (result is not none)
    == (@mark(end) is some(mark) and any note in @notes {
      note.end == end and note.setting == @setting and note.crank == mark.crank
    })

  mark = try @mark(end)
  found = try @notes.last_where(note => {
    note.end == end and note.setting == @setting and note.crank == mark.crank
  })

  found.reading
}

pub fn Bench.measured_leads(self) -> Leads? {
  claim (result is none) == (@lead(:head) is none or @lead(:crank) is none)
  claim if result is some(found) { @lead(:head) == found.head and @lead(:crank) == found.crank }

  // Whoever scribes both ends measures just the leads that the engine will be judged on.
  spec are_scribed = @mark(:head)?.method == :scribed and @mark(:crank)?.method == :scribed
  claim if are_scribed and result is some(found) { found == leads(@dimensions(), @setting) }

  Leads { head: try @lead(:head), crank: try @lead(:crank) }
}

pub fn Bench.has_thread_for(self, notches: i8) -> Bool {
  claim result == ((@setting.rod + notches).abs() <= most_notches)

  Notches.of(@setting.rod + notches) is not none
}

// Does nothing if the rod would run out of thread.
pub fn Bench.lengthen_rod(edit self, notches: i8) {
  claim @setting.rod == old @setting.rod + (if old @has_thread_for(notches) { notches } else { 0 })
  claim identical(self, Bench {
    ..old self,
    setting: Setting { ..old @setting, rod: @setting.rod },
  })

  @setting.rod = Notches.of(@setting.rod + notches) else return
}

pub fn Bench.advance_eccentric(edit self, degrees: Int) {
  spec eccentric = turned(old @setting.eccentric, degrees)
  claim identical(self, Bench { ..old self, setting: Setting { ..old @setting, eccentric } })

  @setting.eccentric = turned(@setting.eccentric, degrees)
}
