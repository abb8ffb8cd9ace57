// The first engine's dead centers are at 37° and 217° on its flywheel.
import test_tabs { css, open_tab, role }
import ../helpers { head_end, open_with_figures, scribe_both_ends, small_figures, text, turn_to }

with test_tabs

test "two scribes at the same reading mark the dead center between them" {
  tab = open_tab("/")
  turn_to(tab, 67)

  // 100 - 20 cos 30° - √(80² - 10²) is 3.31.
  expect text(tab, "#rule-reading") == "3.3 mm"
  expect text(tab, ".prompt") == "This is a good place for the first scribe at the head end."
  tab.click("Scribe the flywheel")
  expect text(tab, ".prompt") == "Turn past the head end until the rule reads 3.3 mm again."
  turn_to(tab, 7)
  expect text(tab, ".prompt") == "That's the same reading. Scribe again."
  tab.click("Scribe the flywheel")
  expect text(tab, ".marks li") == "Head end: 37°, scribed|Crank end: not found yet"
  expect tab.attribute(css(".flywheel .mark.head"), "transform") == "rotate(-37)"
}

test "both ends can be scribed" {
  tab = open_tab("/")
  scribe_both_ends(tab, 37)
  expect text(tab, ".marks li") == "Head end: 37°, scribed|Crank end: 217°, scribed"
}

test "a scribe that's made twice, or at another reading, is refused and marks nothing" {
  tab = open_tab("/")
  turn_to(tab, 67)
  tab.click("Scribe the flywheel")
  tab.click("Scribe the flywheel")
  expect tab.has_text(role(:alert), "You've scribed here already.")
  turn_to(tab, 8)
  expect tab.count(role(:alert)) == 0
  tab.click("Scribe the flywheel")
  expect tab.has_text(role(:alert), "has to read the same")
  expect tab.count(css(".flywheel .scribe")) == 1
  tab.click("Rub it out")
  expect tab.count(css(".flywheel .scribe")) == 0 and tab.count(css(".flywheel .mark")) == 0
}

test "a first scribe outside the band is refused with the band's own lengths" {
  (is_mine, past_the_end, words) = each(
    (false, 10, "The piston moves too slowly here. Stop 2.0 mm or more short of the end."),
    (false, 90, "That's too far from either end. Come within 12.0 mm of one."),
    (true, 10, "The piston moves too slowly here. Stop 0.96 mm or more short of the end."),
    (true, 90, "That's too far from either end. Come within 5.71 mm of one."),
  )

  tab = if is_mine { open_with_figures(small_figures) } else { open_tab("/") }
  if is_mine { tab.click("Go to the bench") }
  turn_to(tab, (if is_mine { head_end(tab) } else { 37 }) + past_the_end)
  tab.click("Scribe the flywheel")
  expect text(tab, ".alert") == words and tab.count(css(".flywheel .scribe")) == 0
}

test "my engine's rule reads to hundredths, unless its dimensions are just those of the five" {
  (port_width, reading) = each(("3", "3.3 mm"), ("3.01", "3.31 mm"))
  tab = open_with_figures("40 80 10 2.5 0.3 {port_width} 0.40 0.55")
  tab.click("Go to the bench")
  turn_to(tab, head_end(tab) + 30)
  expect text(tab, "#rule-reading") == reading
}

test "a mark by eye goes where the wheel stands, if the piston looks to be at an end" {
  tab = open_tab("/")
  tab.click("Mark by eye")
  expect tab.has_text(role(:alert), "isn't at an end yet")
  turn_to(tab, 220)
  expect text(tab, "#rule-reading") == "40.0 mm"
  tab.click("Mark by eye")
  expect text(tab, ".marks li") == "Head end: not found yet|Crank end: 220°, by eye"
}

test "the rule draws its needle and the first scribe at their readings" {
  tab = open_tab("/")
  turn_to(tab, 67)
  tab.click("Scribe the flywheel")
  turn_to(tab, 217)
  expect tab.attribute(css(".needle"), "transform") == "translate(400 0)"
  expect tab.attribute(css(".instrument .scribe"), "d") == "M 33 -26 V 36"
  expect tab.attribute(css(".flywheel .scribe"), "transform") == "rotate(-67)"
}
