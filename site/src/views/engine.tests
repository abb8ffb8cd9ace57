import test_tabs { BrowserTab, css, open_tab }

with test_tabs

fn number(text: Str?) -> F64 { text?.to_float() else panic("it isn't drawn with a number") }

// Where the two ends of a rectangle are drawn, along the engine.
fn ends(tab: BrowserTab, group: Str, part: Str) -> (F64, F64) {
  transform = tab.attribute(css(group), "transform") else panic("{group} isn't placed")
  moved = number(transform.replace("translate(", "").cut(' ').0)
  left = moved + number(tab.attribute(css("{group} {part}"), "x"))
  (left, left + number(tab.attribute(css("{group} {part}"), "width")))
}

test "the valve rod reaches its sleeve at its longest" {
  tab = open_tab("/")
  tab.click("The sluggard")
  tab.click("2. Set the valve")
  for _ in 0..6 { tab.click("Lengthen the rod 0.25 mm") }
  expect ends(tab, ".valve-rod", ".steel").1 > ends(tab, ".yoke", ".brass").0
}
