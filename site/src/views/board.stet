// The drawing board, where someone gives their own engine's figures and gets its setting card.
import widgets/dialog
import ../rules/drawing { Drawing }
import ../rules/entries { Entries, Figure, Objection, figure_of, read_figure }
import ../rules/jobs { Job, own_title }
import ../workshop
import ./card { Card }
import ./units { bare, hundredths }

const first_drawing =
  Drawing(Job.fresh.dimensions(), Job.fresh.limits().least, Job.fresh.limits().most)

table allowed(figure: Figure) -> Str {
  :stroke         => "10 to 100 mm"
  :connecting_rod => "1.5 to 5 strokes"
  :travel         => "4 to 16 mm"
  :steam_lap      => "0 or more, and less than half the travel"
  :exhaust_lap    => "0 up to the steam lap"
  :port_width     => "0.5 to 8 mm"
  :least_lead     => "0 or more, and less than the widest opening"
  :most_lead      => "no smaller than the least lead, and less than the widest opening"
}

fn explain(figure: Figure, objection: Objection) -> Text {
  match objection {
    :between(below, above) => "No whole degree of the eccentric gives a lead in that range. "
      + "The nearest leads are {hundredths(below)} and {hundredths(above)}."
    :outside(some(bounds)) if figure is not :stroke | :travel | :port_width =>
      "This has to be {allowed(figure)}: from {bare(bounds.least)} to {hundredths(bounds.most)}, "
        + "with two decimals at most."
    :outside(_) => "This has to be {allowed(figure)}, with two decimals at most."
  }
}

pub view Board() {
  // Only what has been typed is kept, so the other fields follow what another tab saves.
  var typed = Map<Figure, Text>()
  var was_refused = false

  fn shown(figure: Figure) -> Text {
    @typed.get(figure) else bare(figure_of(workshop.own_drawing else first_drawing, figure))
  }

  live entries = Entries(figure => read_figure(shown(figure)))

  fn save() {
    @was_refused = @entries.drawing() is none
    drawing = @entries.drawing() else {
      first = Figure.all.first_where(figure => @entries.objection(figure) is not none)
      return Window.focus("figure-{(first else panic("a refusal is explained")).name}")
    }

    is_another_engine = workshop.own_drawing is some(saved) and not saved.is_same_engine(drawing)
    is_agreed = not is_another_engine or await ask_to_replace()
    @typed.clear()
    if not is_agreed { return }
    workshop.save_drawing(drawing)
    Window.focus("card-title")
  }

  <main class="board">
    <form class="panel" aria-label="Figures" on.submit={await save()}>
      <h2 id="job-title" tabindex="-1" autofocus>{own_title}</h2>
      <p class="muted">
        "Take each figure from your own drawing, in millimeters. The widest opening is half the "
        "travel less the steam lap, or the port width if that's smaller."
      </p>
      <div class="fields">
        for figure in Figure.all {
          <Field
            figure={figure}
            text={shown(figure)}
            objection={if @was_refused { @entries.objection(figure) } else { none }}
            on.type={@typed[figure] = copy value}
          />
        }
      </div>
      <p id="about-leads" class="muted">
        "The two leads can be changed without starting again. Your marks, readings and adjustments "
        "are kept, and each range earns its own pass."
      </p>
      <footer>
        <button class.primary={workshop.own_drawing is none or not @typed.is_empty()}>
          "Save the figures"
        </button>
      </footer>
    </form>
    if workshop.own_drawing is some(drawing) {
      <Card drawing={drawing} is_behind={@entries.drawing() != drawing}/>
    }
  </main>
}

fn ask_to_replace() -> Bool {
  await dialog.confirm(
    "Save different figures?",
    detail: "Your marks, readings and adjustments on this engine will be lost, and so will its pass.",
    accept: "Save the new figures",
    decline: "Keep the old figures",
    is_destructive: true,
  )
}

view Field(figure: Figure, text: Str, objection: Objection?, on.type: Text) {
  <div class="field">
    <label for="figure-{figure.name}">{figure.title}</label>
    <input
      id="figure-{figure.name}"
      inputmode="decimal"
      autocomplete="off"
      aria-invalid={objection is not none}
      aria-describedby="about-{figure.name}"
      value={text}
      on.input={on.type(value)}
    />
    <small id="about-{figure.name}" aria-live="polite" class.danger={objection is not none}>
      if objection is some(why) { {explain(figure, why)} } else { {allowed(figure)} }
    </small>
  </div>
}
