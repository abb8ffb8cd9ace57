import test_tabs { css, open_tab, wait }
import ../helpers { text, wheel }

with test_tabs

test "an end can be found and measured from the keyboard" {
  tab = open_tab("/")
  for _ in 0..3 { tab.press("shift+left") }
  tab.press("right")
  expect wheel(tab) == "78°"
  tab.press("s")
  for _ in 0..8 { tab.press("shift+left") }
  for _ in 0..2 { tab.press("left") }
  tab.press("s")
  expect text(tab, ".marks .found") == "Head end: 37°, scribed"
  tab.click("2. Set the valve")
  tab.press("m")
  expect text(tab, ".lead b") == "?|?"
  tab.press("h")
  wait(1s)
  tab.press("m")
  expect text(tab, ".lead b") == "1.24 mm|?"
}

test "the arrow keys on the steps change the step, and leave the wheel alone" {
  tab = open_tab("/")
  tab.press_in("1. Find the ends", "right")
  expect tab.is_visible("Valve rod") and tab.count(css(".lead")) == 2 and wheel(tab) == "107°"
}

test "the help opens, holds the keys back, and closes" {
  tab = open_tab("/")
  tab.click("How it works")
  expect tab.has_text(css("dialog"), "Unequal leads are the rod.")
  tab.press("right")
  tab.click("Close")
  expect tab.count(css("dialog")) == 0 and wheel(tab) == "107°"
}
