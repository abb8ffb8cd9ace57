// The engines to choose from, and the story of the one that's on the bench.
import icons { Icon }
import widgets/dialog
import ../logbook
import ../rules/jobs { Job, stock_jobs, story }
import ../workshop

pub view Shelf(chosen: Job) {
  <nav aria-label="Engines">
    for job in stock_jobs key job.name() {
      <button
        class="ghost small"
        aria-label={if logbook.has_passed(job) { "{job.title()}, passed" } else { "{job.title()}" }}
        aria-pressed={job == chosen}
        on.click={workshop.choose(job)}
      >
        if logbook.has_passed(job) { <Icon name={icons.award}/> }
        {job.title()}
      </button>
    }
  </nav>
}

pub view JobCard(job: Job) {
  fn ask_to_start_over() {
    detail = "Your marks, readings and adjustments on this engine will be lost."
    if await dialog.confirm(
      "Start this job over?",
      detail: detail,
      accept: "Start over",
      is_destructive: true,
    ) {
      workshop.start_over()
    }
  }

  <header>
    <h2 id="job-title">{job.title()}</h2>
    <button
      class="ghost small"
      aria-label="Start this job over"
      on.click={await ask_to_start_over()}
    >
      <Icon name={icons.rotate_ccw}/>"Start over"
    </button>
    <p class="muted">{story(job)}</p>
  </header>
}
