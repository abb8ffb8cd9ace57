// The first engine's dead centers are at 37° and 217° on its flywheel.
import test_tabs { css, open_tab, role }
import ../helpers { scribe_both_ends, text, turn_to }

with test_tabs

test "two scribes at the same reading mark the dead center between them" {
  tab = open_tab("/")
  turn_to(tab, 67)

  // 100 - 20 cos 30° - √(80² - 10²) is 3.31.
  expect text(tab, "#rule-reading") == "3.3 mm"
  expect text(tab, ".prompt") == "This is a good place for the first scribe at the head end."
  tab.click("Scribe the flywheel")
  expect text(tab, ".prompt") == "Turn past the head end until the rule reads 3.3 mm again."
  turn_to(tab, 7)
  expect text(tab, ".prompt") == "That's the same reading. Scribe again."
  tab.click("Scribe the flywheel")
  expect text(tab, ".marks li") == "Head end: 37°, scribed|Crank end: not found yet"
  expect tab.attribute(css(".flywheel .mark.head"), "transform") == "rotate(-37)"
}

test "both ends can be scribed" {
  tab = open_tab("/")
  scribe_both_ends(tab, 37)
  expect text(tab, ".marks li") == "Head end: 37°, scribed|Crank end: 217°, scribed"
}

test "a scribe that's made twice, or at another reading, is refused and marks nothing" {
  tab = open_tab("/")
  turn_to(tab, 67)
  tab.click("Scribe the flywheel")
  tab.click("Scribe the flywheel")
  expect tab.has_text(role(:alert), "You've scribed here already.")
  turn_to(tab, 8)
  expect tab.count(role(:alert)) == 0
  tab.click("Scribe the flywheel")
  expect tab.has_text(role(:alert), "has to read the same")
  expect tab.count(css(".flywheel .scribe")) == 1
  tab.click("Rub it out")
  expect tab.count(css(".flywheel .scribe")) == 0 and tab.count(css(".flywheel .mark")) == 0
}

test "a mark by eye goes where the wheel stands, if the piston looks to be at an end" {
  tab = open_tab("/")
  tab.click("Mark by eye")
  expect tab.has_text(role(:alert), "isn't at an end yet")
  turn_to(tab, 220)
  expect text(tab, "#rule-reading") == "40.0 mm"
  tab.click("Mark by eye")
  expect text(tab, ".marks li") == "Head end: not found yet|Crank end: 220°, by eye"
}

test "the rule draws its needle and the first scribe at their readings" {
  tab = open_tab("/")
  turn_to(tab, 67)
  tab.click("Scribe the flywheel")
  turn_to(tab, 217)
  expect tab.attribute(css(".needle"), "transform") == "translate(400 0)"
  expect tab.attribute(css(".instrument .scribe"), "d") == "M 33 -26 V 36"
  expect tab.attribute(css(".flywheel .scribe"), "transform") == "rotate(-67)"
}
