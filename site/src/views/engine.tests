import test_tabs { BrowserTab, css, open_tab }

with test_tabs

fn number(text: Str?) -> F64 { text?.to_float() else panic("it isn't drawn with a number") }

// Where the two ends of a rectangle are drawn, along the engine.
fn ends(tab: BrowserTab, group: Str, part: Str) -> (F64, F64) {
  transform = tab.attribute(css(group), "transform") else panic("{group} isn't placed")
  moved = number(transform.replace("translate(", "").cut(' ').0)
  left = moved + number(tab.attribute(css("{group} {part}"), "x"))
  (left, left + number(tab.attribute(css("{group} {part}"), "width")))
}

test "at every length, both halves of the valve rod end inside its sleeve" {
  tab = open_tab("/")
  tab.click("The sluggard")
  tab.click("2. Set the valve")
  for _ in 0..6 { tab.click("Shorten the rod 0.25 mm") }
  for notches in -30..=30 {
    if notches > -30 { tab.click("Lengthen the rod 0.05 mm") }
    (from, to) = ends(tab, ".yoke", ".brass")
    expect from < ends(tab, ".valve-rod", ".steel").1 < to
    expect from < ends(tab, ".yoke", "rect.steel").0 < to
    tab.click("Forward 10°")
  }
}
