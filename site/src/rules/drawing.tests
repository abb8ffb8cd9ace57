import ./helpers { Brief, drawing_of, small_engine }
import ./verdict { Verdict }

// The angles that pass, the best, its lead, the widest opening and the two cut-offs.
fn card(drawing: Drawing) -> (List<Angle>, Int, Int, Int, Int, Int) {
  (
    drawing.passing_angles(),
    drawing.best(),
    lead_at(drawing.dimensions, drawing.best()),
    drawing.dimensions.widest_opening(),
    drawing.cut_off(:head),
    drawing.cut_off(:crank),
  )
}

test "each card has the angles, lead, opening and cut-offs of its drawing" {
  expect card(drawing_of([4000, 8000, 1000, 250, 30, 300, 40, 55]))
    == ([126, 127], 126, 44, 2_500, 76, 65)
  expect card(small_engine) == ([118, 119, 120], 119, 15, 1_380, 84, 77)
  expect card(drawing_of([10000, 15000, 1600, 450, 50, 300, 45, 75]))
    == ([129, 130, 131], 130, 64, 3_000, 72, 56)
  expect card(drawing_of([1000, 5000, 400, 0, 0, 200, 0, 5])) is ([90, 91], 91, 3, 2_000, _, _)
  expect card(drawing_of([4000, 6000, 1000, 400, 0, 300, 10, 20])) is (_, 146, _, _, 41, 26)
}

fn tried(rod: Int, eccentric: Int) -> (Int, Int, Verdict) {
  found = leads(small_engine.dimensions, Setting { rod, eccentric })
  (found.head.gap, found.crank.gap, judge(found, small_engine.limits()))
}

test "the small engine is late or early just when its leads average outside its range" {
  expect tried(0, 117) == (8, 8, Verdict { balance: :equal, timing: :late, passes: false })
  expect tried(0, 118) == (12, 12, Verdict { balance: :equal, timing: :on_time, passes: true })
  expect tried(0, 121) == (23, 23, Verdict { balance: :equal, timing: :early, passes: false })
  expect tried(6, 119)
    == (-15, 45, Verdict { balance: :wider_at(:crank), timing: :on_time, passes: false })
}

// The card gives only the first and the last.
test "the angles that pass have no gaps, and each end cuts off within its stroke" (brief: Brief) {
  drawing = brief.drawing()
  angles = drawing.passing_angles()
  expect angles.has(drawing.best()) and angles[angles.size - 1] - angles[0] == angles.size - 1
  expect 0 <= drawing.cut_off(:crank) <= drawing.cut_off(:head) <= 100
}
