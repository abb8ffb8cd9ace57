// The keyboard's shortcuts, and a page of help.
import widgets/dialog
import widgets/shortcuts { Command }
import ../rules/linkage { End }
import ../workshop { Step }

pub type Shortcut = turn(Int) | scribe | to_mark(End) | measure

const turning: List<Command<Shortcut>> = [
  Command { id: :turn(1), label: "Turn forward 1°", keys: "right" },
  Command { id: :turn(-1), label: "Turn back 1°", keys: "left" },
  Command { id: :turn(10), label: "Turn forward 10°", keys: "shift+right" },
  Command { id: :turn(-10), label: "Turn back 10°", keys: "shift+left" },
]

const finding: List<Command<Shortcut>> = [
  Command { id: :scribe, label: "Scribe, in step 1", keys: "s" },
]

const setting: List<Command<Shortcut>> = [
  Command { id: :to_mark(:head), label: "To the head end mark, in step 2", keys: "h" },
  Command { id: :to_mark(:crank), label: "To the crank end mark, in step 2", keys: "c" },
  Command { id: :measure, label: "Measure, in step 2", keys: "m" },
]

const every_command: List<Command<Shortcut>> = turning + finding + setting

pub fn commands(step: Step) -> List<Command<Shortcut>> {
  match step {
    :find => turning + finding
    :set => turning + setting
    :run => turning
  }
}

pub fn obey(shortcut: Shortcut) {
  match shortcut {
    :turn(degrees) => workshop.turn(degrees)
    :scribe => workshop.scribe()
    :to_mark(end) => workshop.turn_to_mark(end)
    :measure => for end in End.all { workshop.measure(end) }
  }
}

pub view Help(on.close) {
  <dialog.Dialog aria-label="How it works" class="help" on.close={on.close()}>
    <h2 tabindex="-1" autofocus>"How it works"</h2>
    <p>
      "The slide valve lets air into one end of the cylinder while the other end exhausts. "
      "It's driven by the " <dfn>"eccentric"</dfn> ", an offset disc on the shaft. "
      "Each port should be just open as the piston starts from its end. That opening is the "
      <dfn>"lead"</dfn> "."
    </p>
    <p>"Two things can be wrong, and each has its own cure."</p>
    <ul>
      <li>
        <b>"Unequal leads are the rod."</b>
        " Its length takes from one end what it gives to the other."
      </li>
      <li>
        <b>"Too much or too little at both ends is the eccentric."</b>
        " Its angle changes both alike."
      </li>
    </ul>
    <p>
      "In the debrief, " <dfn>"admission"</dfn> " and " <dfn>"cut-off"</dfn>
      " are when air starts and stops going in. " <dfn>"Release"</dfn> " and "
      <dfn>"compression"</dfn> " are when it starts and stops coming out."
    </p>
    <h3>"Keys"</h3>
    <shortcuts.Sheet commands={every_command}/>
    <footer><button class="primary" on.click={on.close()}>"Close"</button></footer>
  </dialog.Dialog>
}
