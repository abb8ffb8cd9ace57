// The engines to choose from, and the story of the one that's on the bench.
import icons { Icon }
import widgets/dialog
import ../rules/jobs { Job, own_title, stock_jobs, story }
import ../workshop

// `chosen` is none while the drawing board is showing.
pub view JobList(chosen: Job?) {
  <nav aria-label="Engines">
    for job in stock_jobs key job.name() {
      <Choice
        title={job.title()}
        has_passed={workshop.has_passed(job)}
        is_chosen={chosen == job}
        on.choose={workshop.choose(job)}
      />
    }
    <Choice
      title={own_title}
      has_passed={workshop.has_own_passed}
      is_chosen={chosen is none | some(:mine(_))}
      on.choose={workshop.choose_my_engine()}
    />
  </nav>
}

view Choice(title: Str, has_passed: Bool, is_chosen: Bool, on.choose) {
  <button
    class="ghost small"
    aria-label={if has_passed { "{title}, passed" } else { "{title}" }}
    aria-pressed={is_chosen}
    on.click={on.choose()}
  >
    if has_passed { <Icon name={icons.award}/> }
    {title}
  </button>
}

pub view JobCard(job: Job) {
  fn ask_to_start_over() {
    detail = "Your marks, readings and adjustments on this engine will be lost."
    if await dialog.confirm(
      "Start this job over?",
      detail: detail,
      accept: "Start over",
      is_destructive: true,
    ) {
      workshop.start_over()
    }
  }

  <header>
    <h2 id="job-title">{job.title()}</h2>
    <button
      class="ghost small"
      aria-label="Start this job over"
      on.click={await ask_to_start_over()}
    >
      <Icon name={icons.rotate_ccw}/>"Start over"
    </button>
    <p class="muted">{story(job)}</p>
    if job is :mine(_) {
      <button class="small figures" on.click={workshop.open_board()}>
        <Icon name={icons.ruler}/>"Figures and setting card"
      </button>
    }
  </header>
}
