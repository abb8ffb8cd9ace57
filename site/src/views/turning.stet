// The buttons that nudge the flywheel, either side of what its scale reads.
import ../rules/bench { Bench }
import ../workshop

pub view Turning(bench: Bench) {
  <fieldset class="turning" aria-label="Turn the flywheel" disabled={workshop.is_on_air}>
    <button aria-label="Back 10°" on.click={workshop.turn(-10)}>"−10°"</button>
    <button aria-label="Back 1°" on.click={workshop.turn(-1)}>"−1°"</button>
    <p><small>"Flywheel"</small><b id="wheel-reading">"{bench.on_scale(bench.crank)}°"</b></p>
    <button aria-label="Forward 1°" on.click={workshop.turn(1)}>"+1°"</button>
    <button aria-label="Forward 10°" on.click={workshop.turn(10)}>"+10°"</button>
  </fieldset>
}
