import test_tabs { css, open_tab }
import ../helpers {
  advance_eccentric, cure_the_limp, lengthen_rod, open_and_set, run_on_air, small_figures, text,
  turn_to,
}
import ../rules/dimensions { standard }

// The rod and the eccentric

// 5 sin 26° - 2.5 is -0.31.
test "late timing isn't blamed on the rod" with test_tabs {
  tab = open_tab("/")
  cure_the_limp(tab)
  tab.click("Retard the eccentric 10°")
  run_on_air(tab)
  expect text(tab, ".finding b") == "Openings: equal|Timing: late"
  expect text(tab, "#finding-timing p")
    == "The leads average −0.31 mm, so the air comes too late. Advance the eccentric."
}

test "a rod that's too long is to be shortened" with test_tabs {
  tab = open_tab("/")
  tab.click("Fresh from the bench")
  run_on_air(tab)
  expect text(tab, "#finding-balance p")
    == "The crank end has 1.10 mm more, where 0.05 mm is allowed. Shorten the valve rod."
  expect tab.has_text(css("#beat"), "The crank end takes air for 135° of each turn")
}

test "the small engine's two faults are named separately" with test_tabs {
  (notches, degrees, leads, findings, passes) = each(
    (0, -2, "0.08 mm|Crank end 0.08 mm", "equal|Timing: late", false),
    (0, -1, "0.12 mm|Crank end 0.12 mm", "equal|Timing: right", true),
    (0, 2, "0.23 mm|Crank end 0.23 mm", "equal|Timing: early", false),
    (6, 0, "−0.15 mm|Crank end 0.45 mm", "unequal|Timing: right", false),
  )

  tab = open_and_set(small_figures)
  lengthen_rod(tab, notches)
  advance_eccentric(tab, degrees)
  run_on_air(tab)
  expect text(tab, "#true-leads .badge") == "Head end {leads}"
  expect text(tab, ".finding b") == "Openings: {findings}"
  expect tab.is_visible("Passed at both ends") == passes
  expect tab.is_visible("My engine, passed") == passes
}

// The contrary engine's eccentric is at 234°, and passes at 126° and 127°.
test "a reversed engine's leads are said to be closing, and the turn that's given cures it"
    with test_tabs {
  tab = open_tab("/")
  tab.click("The contrary engine")
  run_on_air(tab)
  expect text(tab, "#true-leads .danger") == "Head end 0.44 mm, closing|Crank end 0.44 mm, closing"
  expect text(tab, "#finding-timing p")
    .ends_with("Retard the eccentric by 108°, so that it leads the crank.")
  tab.click("Back to the valve")
  advance_eccentric(tab, each(-107, -108))
  run_on_air(tab)
  expect text(tab, "#verdict") == "Passed at both ends"
}

test "a reversed eccentric is sent the shorter way round" with test_tabs {
  tab = open_tab("/")
  tab.click("The contrary engine")
  tab.click("2. Set the valve")
  advance_eccentric(tab, 100)
  run_on_air(tab)
  expect tab.has_text(css("#finding-timing p"), "Advance the eccentric by 152°")
}

test "a reversed engine from a drawing is sent to its own best angle" with test_tabs {
  tab = open_and_set(small_figures)
  advance_eccentric(tab, 100)
  run_on_air(tab)
  expect tab.has_text(css("#finding-timing p"), "Retard the eccentric by 100°")
}

// The ports

// The valve is at 2.38 sin(crank + 29°) - 1.5, so the head port exhausts from 111.9° round to
// 10.1°.
test "a port that never opens is said to, in place of its events" with test_tabs {
  tab = open_and_set(small_figures)
  lengthen_rod(tab, 30)
  run_on_air(tab)
  expect text(tab, ".dead-port")
    == "The head end's port never admits air, so it has no admission or cut-off."
  expect tab.texts(css(".events td")).chunks(4).map(row => Text(row[1]))
    == ["Never opens", "Never opens", "112° after", "11° after"]
  expect tab.count(css(".ring.head .admission")) == 0 and tab.count(css(".ring .admission")) == 1
}

test "the debrief names each port that never opens, and no other" {
  short = Dimensions { ..standard, eccentric_throw: 2_380, steam_lap: 1_000, exhaust_lap: 900 }
  expect dead_ports(short, Setting { rod: -30, eccentric: 119 }) == [
    "The head end's port never exhausts, so it has no release or compression.",
    "The crank end's port never admits air, so it has no admission or cut-off.",
  ]
  expect dead_ports(short, Setting { rod: -27, eccentric: 119 }).is_empty()
}

// The marks

// Three degrees short, the valve is 5 sin 33° - 2.5 + 0.8 open.
test "the debrief points out a careless mark, and judges by the true dead center" with test_tabs {
  tab = open_tab("/")
  turn_to(tab, 34)
  tab.click("Mark by eye")
  run_on_air(tab)
  expect text(tab, ".alert").starts_with(
    "Your head end mark is 3° short of dead center, so the gauge reads 1.02 mm there instead of 1.24 mm."
  )
  expect text(tab, "#true-leads .danger").starts_with("Head end 1.24 mm")
}

// Three degrees past, the crank port is 5 sin 39° - 2.5 - 0.8 open.
test "the debrief says which side of dead center a mark is" with test_tabs {
  tab = open_tab("/")
  turn_to(tab, 220)
  tab.click("Mark by eye")
  run_on_air(tab)
  expect text(tab, ".alert").starts_with(
    "Your crank end mark is 3° past dead center, so the gauge reads −0.15 mm there instead of −0.36 mm."
  )
}
