import test_tabs { BrowserTab, css, open_blank_tab, open_tab, wait }
import ./helpers {
  lengthen_rod, measure_both_ends, open_and_set, run_on_air, small_figures, text, turn_to, wheel,
}

with test_tabs

fn placed(tab: BrowserTab, part: Str) -> Text {
  tab.attribute(css(".engine {part}"), "transform") else panic("{part} isn't placed")
}

test "the example in README.md runs as shown" {
  tab = open_tab("/")
  expect text(tab, "#job-title") == "The limp" and wheel(tab) == "107°"
  for (degrees, reading) in [(77, "5.7 mm"), (357, "5.7 mm"), (257, "36.4 mm"), (177, "36.4 mm")] {
    turn_to(tab, degrees)
    expect text(tab, "#rule-reading") == reading
    tab.click("Scribe the flywheel")
  }

  expect text(tab, ".marks li") == "Head end: 37°, scribed|Crank end: 217°, scribed"
  tab.click("Next: set the valve")
  measure_both_ends(tab)
  expect text(tab, ".lead b") == "1.24 mm|−0.36 mm"
  expect text(tab, "#limits b") == "from 0.25 to 0.70 mm|0.10 mm"
  tab.click("What do the readings say?")
  expect text(tab, "#rod-advice")
    == "The leads differ by 1.60 mm. Move the rod by half of that, to +0.80 mm."
  expect text(tab, "#eccentric-advice") == "They average 0.44 mm, so leave the eccentric alone."
  lengthen_rod(tab, 16)
  measure_both_ends(tab)
  expect text(tab, ".lead b") == "0.44 mm|0.44 mm"
  tab.click("Mute the exhaust")
  tab.click("Next: run it on air")
  tab.click("Turn on the air")
  wait(10s)
  expect text(tab, "#verdict") == "Passed at both ends"
  expect text(tab, "#beat") == "It runs at 68 rpm with an even beat."
}

test "a full turn brings the piston and the valve back exactly" {
  tab = open_tab("/")
  before = (wheel(tab), placed(tab, ".piston"), placed(tab, ".valve"))
  for _ in 0..35 { tab.click("Forward 10°") }
  expect placed(tab, ".piston") != before.1 and placed(tab, ".valve") != before.2
  for _ in 0..10 { tab.click("Forward 1°") }
  expect (wheel(tab), placed(tab, ".piston"), placed(tab, ".valve")) == before
}

// The first engine's rod is 0.8 mm short, so at dead center its valve is 5 sin 36° + 0.8 along.
test "the drawing shows the head port open as the piston starts from that end" {
  tab = open_tab("/")
  for _ in 0..7 { tab.click("Back 10°") }
  expect wheel(tab) == "37°"
  expect placed(tab, ".piston").starts_with("translate(-100")
  expect placed(tab, ".valve").starts_with("translate(3.738 ")
  expect tab.count(css(".engine .head.admission")) == 1
  expect tab.count(css(".engine .crank.exhaust")) == 1
}

// At a quarter turn the crank pin is on top, and the eccentric has come 216° round its 5 mm circle.
test "the drawn rod, yoke and eccentric join up" {
  tab = open_tab("/")
  for _ in 0..2 { tab.click("Forward 10°") }
  expect tab.attribute(css(".connecting-rod"), "d") == "M -77.459 0 L 0 -20"
  expect placed(tab, ".piston") == "translate(-77.459 0)"
  expect placed(tab, ".eccentric") == "translate(4.045 2.938) rotate(216)"
  expect placed(tab, ".yoke") == "translate(4.045 0)"
  expect placed(tab, ".flywheel") == "rotate(127)"
}

test "a second finger neither turns the wheel nor loosens the first one's grip" {
  tab = open_blank_tab()
  tab.add_touch_screen()
  tab.visit("/")
  size = tab.bounding_box("Flywheel").width
  tab.finger_down("Flywheel", size / 2.0, size / 10.0)
  tab.finger_down("Flywheel", size / 10.0, size / 2.0, finger: 2)
  tab.finger_move("Flywheel", size / 2.0, size * 0.9, finger: 2)
  tab.finger_up(finger: 2)
  expect wheel(tab) == "107°"
  tab.finger_move("Flywheel", size * 0.9, size / 2.0)
  tab.finger_up()
  expect wheel(tab) == "197°"
}

test "the wheel follows a drag round its shaft, until it's let go" {
  tab = open_tab("/")
  size = tab.bounding_box("Flywheel").width
  tab.point_at("Flywheel", size / 2.0, size / 10.0)
  tab.pointer_down()
  tab.point_at("Flywheel", size * 0.9, size / 2.0)
  expect wheel(tab) == "197°"
  tab.pointer_up()
  tab.point_at("Flywheel", size / 2.0, size * 0.9)
  expect wheel(tab) == "197°"
}

test "a drag right round the shaft brings everything back exactly" {
  tab = open_tab("/")
  size = tab.bounding_box("Flywheel").width
  before = (wheel(tab), placed(tab, ".piston"), placed(tab, ".valve"))
  tab.point_at("Flywheel", size * 0.9, size / 2.0)
  tab.pointer_down()

  // A seventh of a turn isn't a whole number of degrees, so any rounding would build up.
  for seventh in 1..=7 {
    radians = (F64(seventh) * 360.0 / 7.0).to_radians()
    tab.point_at("Flywheel", size * (0.5 + 0.4 * radians.cos()), size * (0.5 + 0.4 * radians.sin()))
    expect ((wheel(tab), placed(tab, ".piston"), placed(tab, ".valve")) == before) == (seventh == 7)
  }
}

test "the exhaust can be muted and heard again, even during a run" {
  tab = open_tab("/")
  tab.click("3. Run on air")
  tab.click("Turn on the air")
  wait(2s)
  tab.click("Mute the exhaust")
  wait(1s)
  tab.click("Hear the exhaust")
  wait(7s)
  expect tab.is_visible("Mute the exhaust") and tab.is_visible("Not set yet")
}

test "every step fits a phone" {
  tab = open_tab("/")
  tab.resize(360, 740)
  expect not tab.overflows_horizontally(css("html"))
  tab.click("2. Set the valve")
  expect not tab.overflows_horizontally(css("html"))
  run_on_air(tab)
  expect not tab.overflows_horizontally(css("html"))
}

test "no run of clicks, keys and reloads breaks the page" {
  set_time_limit(120s)
  tab = open_tab("/")
  tab.run_random_steps(150)
}

test "nor does one that starts on an engine from a drawing" {
  set_time_limit(120s)
  open_and_set(small_figures).run_random_steps(100)
}
