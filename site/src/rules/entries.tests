import ./helpers { Brief, small_engine }

test read_figure {
  "19.05"                   => 1905
  " 40 "                    => 4000
  ".5"                      => 50
  "1,6"                     => 160
  "-0.1"                    => -10
  ""                        => none
  "abc"                     => none
  "19.055"                  => none
  "1,000"                   => none
  "1e1"                     => none
  "4 mm"                    => none
  "99999999999999999999999" => none
}

fn small_with(changes: [(Figure, Str)]) -> Entries {
  Entries(figure => {
    (_, typed) =
      changes.first_where(it => it.0 == figure) else return figure_of(small_engine, figure)
    read_figure(typed)
  })
}

fn objections(entries: Entries) -> List<(Figure, Objection)> {
  Figure.all.filter_map(figure => some((figure, try entries.objection(figure))))
}

// Each row has the last figure that's accepted, the first that isn't, and the bounds.
test "each bound is included, and a hundredth past it is refused beside that figure alone" {
  (figure, good, bad, least, most) = each(
    (Figure.stroke, "10", "9.99", 1_000, 10_000),
    (Figure.connecting_rod, "28.58", "28.57", 2_858, 9_525),
    (Figure.connecting_rod, "95.25", "95.26", 2_858, 9_525),
    (Figure.travel, "4", "3.99", 400, 1_600),
    (Figure.travel, "16", "16.01", 400, 1_600),
    (Figure.steam_lap, "0", "-0.01", 0, 237),
    (Figure.exhaust_lap, "1", "1.01", 0, 100),
    (Figure.exhaust_lap, "0", "-0.01", 0, 100),
    (Figure.port_width, "0.5", "0.49", 50, 800),
    (Figure.port_width, "8", "8.01", 50, 800),
    (Figure.least_lead, "0", "-0.01", 0, 137),
    (Figure.most_lead, "1.37", "1.38", 10, 137),
  )

  expect small_with([(figure, good)]).drawing() is not none
  expect small_with([(figure, bad)]).drawing() is none
  expect objections(small_with([(figure, bad)])) == [(figure, :outside(Bounds { least, most }))]
}

test "the most lead is no smaller than the least, and less than the port's width" {
  expect small_with([(:least_lead, "0.15"), (:most_lead, "0.15")]).drawing() is not none
  expect objections(small_with([(:least_lead, "0.15"), (:most_lead, "0.14")]))
    == [(:most_lead, :outside(Bounds { least: 15, most: 137 }))]
  expect objections(small_with([(:port_width, "0.5"), (:most_lead, "0.5")]))
    == [(:most_lead, :outside(Bounds { least: 10, most: 49 }))]
}

test "half of an odd travel isn't rounded down" {
  expect small_with([(:travel, "4.77"), (:most_lead, "1.38")]).drawing() is not none
  expect small_with([(:travel, "4.77"), (:most_lead, "1.39")]).drawing() is none
}

test "a range that falls between two degrees is refused with the leads either side" {
  entries = small_with([(:least_lead, "0.13"), (:most_lead, "0.14")])
  expect entries.drawing() is none and objections(entries) == [(:most_lead, :between(12, 15))]
}

test "a figure isn't refused for the fault of one that it hangs on" {
  expect objections(small_with([(:stroke, each("", "abc", "19.055", "100.01"))]))
    == [(:stroke, :outside(strokes))]
  expect objections(small_with([(:stroke, ""), (:connecting_rod, "-1")]))
    == [(:stroke, :outside(strokes)), (:connecting_rod, :outside(none))]
}

test "a drawing's own figures give it back, and any other range has leads either side" (
  brief: Brief,
  lead: u16,
) {
  drawing = brief.drawing()
  entries = Entries(figure => figure_of(drawing, figure))
  expect entries.drawing() == drawing and objections(entries).is_empty()

  top = (drawing.dimensions.widest_opening() - 1) / 10
  for wanted in [0, Int(lead) % (top + 1), top] {
    narrow = Entries { ..entries, least_lead: wanted, most_lead: wanted }
    if narrow.drawing() is none {
      expect narrow.objection(:most_lead) is some(:between(below, above)) and below < wanted < above
    }
  }
}

test "no entries panic, and they're refused just when there's an objection" (entries: Entries) {
  expect (entries.drawing() is none) == not objections(entries).is_empty()
}
