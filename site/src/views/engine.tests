import test_tabs { BrowserTab, css, open_tab }
import ../helpers {
  head_end, lengthen_rod, open_with_figures, run_on_air, set_the_engine, text, turn_to,
}

with test_tabs

fn number(text: Str?) -> F64 { text?.to_float() else panic("it isn't drawn with a number") }

// Where the two ends of a rectangle are drawn, along the engine.
fn ends(tab: BrowserTab, group: Str, part: Str) -> (F64, F64) {
  transform = tab.attribute(css(group), "transform") else panic("{group} isn't placed")
  moved = number(transform.replace("translate(", "").cut(' ').0)
  left = moved + number(tab.attribute(css("{group} {part}"), "x"))
  (left, left + number(tab.attribute(css("{group} {part}"), "width")))
}

test "at every length, both halves of the valve rod end inside its sleeve" {
  tab = open_tab("/")
  tab.click("The sluggard")
  tab.click("2. Set the valve")
  lengthen_rod(tab, -30)
  for notches in -30..=30 {
    if notches > -30 { tab.click("Lengthen the rod 0.05 mm") }
    (from, to) = ends(tab, ".yoke", ".brass")
    expect from < ends(tab, ".valve-rod", ".steel").1 < to
    expect from < ends(tab, ".yoke", "rect.steel").0 < to
    tab.click("Forward 10°")
  }
}

// The stroke is drawn 40 long, so this rod is 200, and the crosshead is 220 from the shaft at the
// head end. At a quarter turn it's √(200² - 20²) away, and the piston has gone 5 + 50 - √(50² - 5²)
// mm.
test "an engine from a drawing is drawn with its own rod, and read on its own rule" {
  tab = open_with_figures("10 50 4 0 0 2 0 0.05")
  tab.click("Go to the bench")
  zero = head_end(tab)
  turn_to(tab, zero)
  expect tab.attribute(css(".connecting-rod"), "d") == "M -220 0 L -20 0"
  turn_to(tab, zero + 90)
  expect tab.attribute(css(".connecting-rod"), "d") == "M -198.996 0 L 0 -20"
  expect text(tab, "#rule-reading") == "5.25 mm"
  expect text(tab, ".instrument svg text") == "scribe here|scribe here|0|2|4|6|8|10"
  expect tab.attribute(css(".needle"), "transform") == "translate(210.04 0)"
  (from, to) = ends(tab, ".yoke", ".brass")
  expect from < ends(tab, ".valve-rod", ".steel").1 < to
}

fn is_inside(tab: BrowserTab, part: Str, frame: Str) -> Bool {
  (inner, outer) = (tab.bounding_box(css(part)), tab.bounding_box(css(frame)))
  inner.x >= outer.x
    and inner.x + inner.width <= outer.x + outer.width
    and inner.y >= outer.y
    and inner.y + inner.height <= outer.y + outer.height
}

test "the largest and the smallest engines are drawn whole on a phone, and can be passed" {
  set_time_limit(120s)
  tab = open_with_figures(each("100 150 16 4.5 0.5 3 0.45 0.75", "10 50 4 0 0 2 0 0.05"))
  tab.resize(360, 740)
  expect not tab.overflows_horizontally(css("html"))
  tab.click("Go to the bench")
  set_the_engine(tab)
  expect is_inside(tab, ".instrument .valve", ".instrument svg")
  run_on_air(tab)
  expect text(tab, "#verdict") == "Passed at both ends"
  expect not tab.overflows_horizontally(css("html"))
  for part in [".chamber.head", ".piston", ".valve", ".yoke", ".rim", ".handle"] {
    expect is_inside(tab, ".engine {part}", ".engine")
  }

  for part in [".lane.head", ".lane.crank", ".speed"] { expect is_inside(tab, part, "#turn-chart") }
  (handle, rim) = (tab.bounding_box("Flywheel"), tab.bounding_box(css(".rim")))
  expect (handle.x + handle.width / 2.0).is_near(rim.x + rim.width / 2.0, 1.0)
  expect (handle.y + handle.height / 2.0).is_near(rim.y + rim.height / 2.0, 1.0)
}

test "on a phone, a long engine's labels are as large as the first's, and clear of the edges" {
  set_time_limit(120s)
  (rod, gap) = each((50, 4.0), (35, 2.0))
  tab = open_with_figures("10 {rod} 4 0 0 2 0 0.05")
  tab.resize(390, 800)
  tab.click("The limp")
  usual = tab.bounding_boxes(css(".labels text"))
  tab.click("My engine")
  (labels, picture) = (tab.bounding_boxes(css(".labels text")), tab.bounding_box(css(".engine")))
  expect labels.size == 7
  for i, label in labels {
    // The browser rounds a word's measurements to a fraction of a pixel.
    expect label.width > usual[i].width - 0.1 and label.height > usual[i].height - 0.1
    expect label.x >= picture.x + gap and label.x + label.width <= picture.x + picture.width - gap
    expect label.y >= picture.y + gap and label.y + label.height <= picture.y + picture.height - gap
    expect not labels[..i].any(other => other.overlaps(label))
  }
}
