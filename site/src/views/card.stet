// The setting card, which has the figures to take to a real bench.
import ../rules/drawing { Drawing, lead_at }
import ../rules/linkage { End }
import ../workshop
import ./units { hundredths }

fn passing_text(drawing: Drawing) -> Text {
  match drawing.passing_angles() {
    [only] => "{only}° only"
    [first, .., last] => "{first}° to {last}°"
    [] => panic("every drawing can be passed")
  }
}

pub view Card(drawing: Drawing, is_behind: Bool) {
  live best = drawing.best()

  <section class="panel" id="card" aria-labelledby="card-title">
    <h2 id="card-title" tabindex="-1">"Setting card"</h2>
    if is_behind {
      <p class="alert warning">"This card is for the figures that were last saved."</p>
    }
    <h3>"The eccentric, ahead of the crank"</h3>
    <dl>
      <dt>"Angles that pass"</dt><dd>{passing_text(drawing)}</dd>
      <dt>"Best"</dt><dd>"{@best}°"</dd>
    </dl>
    <h3>"At {@best}°, with the rod right"</h3>
    <dl>
      <dt>"Lead"</dt><dd>{hundredths(lead_at(drawing.dimensions, @best))}</dd>
      // Half of the travel may end in half a hundredth, which the gauge rounds up.
      <dt>"Widest opening"</dt>
      <dd>{hundredths(drawing.dimensions.widest_opening().ceil_div(10))}</dd>
      for end in End.all {
        <dt>"Cut-off, {end.label}"</dt><dd>"{drawing.cut_off(end)}% of the stroke"</dd>
      }
    </dl>
    <button class.primary={not is_behind} on.click={workshop.choose_my_engine()}>
      "Go to the bench"
    </button>
  </section>
}
