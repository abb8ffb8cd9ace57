import test_tabs { open_tab }
import ./helpers { cure_the_limp, open_and_measure, text }

with test_tabs

test "marks, readings and adjustments outlast a reload" {
  tab = open_and_measure()
  cure_the_limp(tab)
  tab.reload()
  expect text(tab, ".notebook td") == "0.00 mm|0°|1.24 mm|−0.36 mm"
  expect text(tab, "#rod-change") == "+0.80 mm"
  tab.click("1. Find the ends")
  expect text(tab, ".marks li") == "Head end: 37°, scribed|Crank end: 217°, scribed"
}
