// The things that a person does at the bench, for the page's tests.
import test_tabs { BrowserTab, css, open_tab, wait }

pub fn text(tab: BrowserTab, selector: Str) -> Text { tab.texts(css(selector)).join("|") }

pub fn wheel(tab: BrowserTab) -> Text { text(tab, "#wheel-reading") }

fn wheel_degrees(tab: BrowserTab) -> Int {
  wheel(tab).replace("°", "").to_int() else panic("the wheel has no reading")
}

// Presses the buttons until the flywheel's scale reads `degrees`.
pub fn turn_to(tab: BrowserTab, degrees: Int) {
  turn = (degrees - wheel_degrees(tab) + 180).floor_mod(360) - 180
  way = if turn < 0 { "Back" } else { "Forward" }
  for _ in 0..turn.abs() / 10 { tab.click("{way} 10°") }
  for _ in 0..turn.abs() % 10 { tab.click("{way} 1°") }
}

// Scribes 40° before and after each dead center, given what the scale reads at the head end's.
pub fn scribe_both_ends(tab: BrowserTab, head_end: Int) {
  for offset in [40, -40, 220, 140] {
    turn_to(tab, head_end + offset)
    tab.click("Scribe the flywheel")
  }
}

pub fn measure_both_ends(tab: BrowserTab) {
  for end in ["head end", "crank end"] {
    tab.click("Turn to the {end} mark")
    wait(1s)
    tab.click("Measure the {end} port")
  }
}

// Opens the first engine, and goes as far as having both of its leads.
pub fn open_and_measure() -> BrowserTab {
  tab = open_tab("/")
  scribe_both_ends(tab, 37)
  tab.click("Next: set the valve")
  measure_both_ends(tab)
  tab
}

// Sound would move the test to Chromium, which is slower. One test in app.tests leaves it on.
pub fn start_a_run(tab: BrowserTab) {
  if tab.is_visible("Mute the exhaust") { tab.click("Mute the exhaust") }
  tab.click("3. Run on air")
  tab.click("Turn on the air")
}

pub fn run_on_air(tab: BrowserTab) {
  start_a_run(tab)
  tab.click("Shut off the air")
}

// Cures the first engine, whose rod is 0.8 mm short.
pub fn cure_the_limp(tab: BrowserTab) {
  tab.click("2. Set the valve")
  lengthen_rod(tab, 16)
}

pub fn lengthen_rod(tab: BrowserTab, notches: Int) {
  way = if notches < 0 { "Shorten" } else { "Lengthen" }
  for _ in 0..notches.abs() / 5 { tab.click("{way} the rod 0.25 mm") }
  for _ in 0..notches.abs() % 5 { tab.click("{way} the rod 0.05 mm") }
}

pub fn advance_eccentric(tab: BrowserTab, degrees: Int) {
  way = if degrees < 0 { "Retard" } else { "Advance" }
  for _ in 0..degrees.abs() / 10 { tab.click("{way} the eccentric 10°") }
  for _ in 0..degrees.abs() % 10 { tab.click("{way} the eccentric 1°") }
}

pub fn start_over(tab: BrowserTab) {
  tab.click("Start this job over")
  tab.click(css("dialog .danger"))
}

// All that has been done to an engine, as the page shows it.
pub data Work { marks: Text, scribes: Int, adjustments: Text, leads: Text, notebook: Text }

pub const no_work = Work {
  marks: "Head end: not found yet|Crank end: not found yet",
  scribes: 0,
  adjustments: "0.00 mm|0°",
  leads: "?|?",
  notebook: "",
}

// The work on the engine that's on the bench. This leaves the tab at the second step.
pub fn work(tab: BrowserTab) -> Work {
  tab.click("1. Find the ends")
  (marks, scribes) = (text(tab, ".marks li"), tab.count(css(".flywheel .scribe")))
  tab.click("2. Set the valve")
  Work {
    marks,
    scribes,
    adjustments: text(tab, "output"),
    leads: text(tab, ".lead b"),
    notebook: text(tab, ".notebook td"),
  }
}

pub fn work_on(tab: BrowserTab, title: Str) -> Work {
  tab.click(title)
  work(tab)
}

// The page's own names for these aren't used, so that a test would notice if one changed.
pub const logbook_key = "slide-valve-logbook"
pub const shelf_key = "slide-valve-shelf"
pub const own_key = "slide-valve-my-engine"

pub const small_figures = "19.05 44.45 4.76 1.00 0 1.60 0.10 0.20"

const figure_labels: List<Text> = [
  "Stroke", "Connecting rod", "Valve travel", "Steam lap", "Exhaust lap", "Port width",
  "Least lead", "Most lead",
]

// The figures are in the form's order, with spaces between them.
pub fn save_figures(tab: BrowserTab, figures: Str) {
  for i, figure in figures.words().list() { tab.type(figure_labels[i], figure) }
  tab.click("Save the figures")
}

pub fn form(tab: BrowserTab) -> Text { figure_labels.map(label => tab.value(label)).join(" ") }

pub fn open_with_figures(figures: Str) -> BrowserTab {
  tab = open_tab("/")
  tab.click("My engine")
  save_figures(tab, figures)
  tab
}

pub fn save_leads(tab: BrowserTab, least: Str, most: Str) {
  tab.click("Figures and setting card")
  tab.type("Least lead", least)
  tab.type("Most lead", most)
  tab.click("Save the figures")
  expect tab.count(css("dialog")) == 0
}

pub fn change_leads(tab: BrowserTab, least: Str, most: Str) {
  save_leads(tab, least, most)
  tab.click("Go to the bench")
}

// The leads that the second step asks for.
pub fn range(tab: BrowserTab) -> Text { tab.texts(css("#limits b"))[0] }

pub fn follow_the_notebook(tab: BrowserTab) {
  tab.click("What do the readings say?")
  lengthen_rod(tab, advised_change(tab, "rod") / 5)  // A notch is five hundredths.
  advance_eccentric(tab, advised_change(tab, "eccentric"))
}

// How far a part is from the notebook's target for it.
fn advised_change(tab: BrowserTab, part: Str) -> Int {
  target = text(tab, "#{part}-advice b").replace("to ", "")
  if target.is_empty() { 0 } else { adjustment(target) - adjustment(text(tab, "#{part}-change")) }
}

// Reads an adjustment such as "−0.25 mm" or "+7°", in hundredths or in degrees.
pub fn adjustment(shown: Str) -> Int {
  digits = shown.replace("−", "-").replace(".", "").replace(" mm", "").replace("°", "")
  digits.to_int() else panic("that isn't an adjustment")
}

// What the scale reads at the head end. Show day's engine and My engine arrive 95° after it.
pub fn head_end(tab: BrowserTab) -> Int { wheel_degrees(tab) - 95 }

// Takes either of those from its arrival to a good setting.
pub fn set_the_engine(tab: BrowserTab) {
  scribe_both_ends(tab, head_end(tab))
  tab.click("Next: set the valve")
  measure_both_ends(tab)
  follow_the_notebook(tab)
}

// Saves the figures, and follows the notebook to the best setting.
pub fn open_and_set(figures: Str) -> BrowserTab {
  tab = open_with_figures(figures)
  tab.click("Go to the bench")
  set_the_engine(tab)
  tab
}
