import test_tabs { css, open_tab }
import ../helpers {
  advance_eccentric, cure_the_limp, follow_the_notebook, head_end, lengthen_rod, measure_both_ends,
  open_and_measure, open_and_set, open_with_figures, run_on_air, scribe_both_ends, small_figures,
  text, turn_to,
}

with test_tabs

test "the notebook has one line for each setting, however often it's measured" {
  tab = open_and_measure()
  measure_both_ends(tab)
  tab.click("Lengthen the rod 0.25 mm")
  tab.click("Measure the crank end port")
  expect tab.texts(css(".notebook td"))
    == ["0.00 mm", "0°", "1.24 mm", "−0.36 mm", "+0.25 mm", "0°", "–", "−0.11 mm"]
}

test "the advice keeps its target while the rod is being moved" {
  tab = open_and_measure()
  tab.click("What do the readings say?")
  advice = "The leads differ by 1.60 mm. Move the rod by half of that, to +0.80 mm."
  expect text(tab, "#rod-advice") == advice
  expect text(tab, "#eccentric-advice") == "They average 0.44 mm, so leave the eccentric alone."
  tab.click("Lengthen the rod 0.25 mm")
  expect text(tab, "#rod-advice") == advice
}

test "an eccentric that was advanced for nothing is sent back" {
  tab = open_and_measure()
  tab.click("Advance the eccentric 10°")
  measure_both_ends(tab)
  tab.click("What do the readings say?")
  expect text(tab, "#eccentric-advice")
    == "They average 1.10 mm, which is early. Turn the eccentric to 0°."
}

test "an empty notebook says how to fill it, and gives no advice" {
  tab = open_tab("/")
  tab.click("2. Set the valve")
  expect tab.has_text(css(".notebook"), "Turn to each mark")
  expect not tab.is_visible("What do the readings say?")
}

test "a reading from a mark that has been moved is dropped, and so is its advice" {
  tab = open_and_measure()
  tab.click("1. Find the ends")
  tab.click("Forward 1°")
  tab.click("Mark by eye")
  tab.click("2. Set the valve")
  expect text(tab, ".notebook td") == "0.00 mm|0°|1.24 mm|–"
  expect not tab.is_visible("What do the readings say?")
}

// The true leads are 0.35 and 0.25 mm, which pass. A head end mark that's a degree short reads
// 5 sin 33° - 2.5 + 0.05, which passes too, though the average is then very near the limit.
test "readings that pass aren't called late" {
  tab = open_and_measure()
  lengthen_rod(tab, 15)
  advance_eccentric(tab, -2)
  tab.click("1. Find the ends")
  turn_to(tab, 36)
  tab.click("Mark by eye")
  tab.click("2. Set the valve")
  measure_both_ends(tab)
  expect text(tab, ".lead b") == "0.27 mm|0.25 mm" and tab.count(css(".lead .success")) == 2
  tab.click("What do the readings say?")
  expect text(tab, "#rod-advice") == "The leads differ by 0.02 mm, so leave the rod alone."
  expect text(tab, "#eccentric-advice") == "They average 0.26 mm, so leave the eccentric alone."
}

// 5 sin 26° - 2.5 is -0.31, and the rod is still 0.55 mm short. The middle of the job's range is
// just over half a degree past where the eccentric was found.
test "advice from a second round of readings still counts from how the engine was found" {
  tab = open_and_measure()
  tab.click("Lengthen the rod 0.25 mm")
  tab.click("Retard the eccentric 10°")
  measure_both_ends(tab)
  tab.click("What do the readings say?")
  expect text(tab, "#rod-advice")
    == "The leads differ by 1.10 mm. Move the rod by half of that, to +0.80 mm."
  expect text(tab, "#eccentric-advice")
    == "They average −0.31 mm, which is late. Turn the eccentric to +1°."
}

// Its eccentric is at 234°, and the middle of this job's range is at 126.5°, which rounds up.
test "the notebook says that the contrary engine's ports are closing" {
  tab = open_tab("/")
  tab.click("The contrary engine")
  scribe_both_ends(tab, 71)
  tab.click("Next: set the valve")
  measure_both_ends(tab)
  expect text(tab, ".notebook td") == "0.00 mm|0°|0.44 mm, closing|0.44 mm, closing"
  tab.click("What do the readings say?")
  expect text(tab, "#eccentric-advice")
    == "The valve is moving to close when it should be opening. Turn the eccentric to −107°."
}

test "a part that has been moved since it was found right is sent back, and not left alone" {
  tab = open_and_measure()
  cure_the_limp(tab)
  measure_both_ends(tab)
  tab.click("What do the readings say?")
  expect text(tab, "#rod-advice") == "The leads differ by 0.00 mm, so leave the rod alone."
  tab.click("Advance the eccentric 10°")
  expect text(tab, "#rod-advice") == "The leads differ by 0.00 mm, so leave the rod alone."
  expect text(tab, "#eccentric-advice")
    == "They average 0.44 mm, so the eccentric was right. Turn it back to 0°."
  tab.click("Shorten the rod 0.25 mm")
  expect text(tab, "#rod-advice")
    == "The leads differ by 0.00 mm, so the rod was right. Move it back to +0.80 mm."
}

// At 118° the small engine's lead is 0.12 mm, and a mark that's a degree short reads 0.08.
test "readings with neither fault that still don't pass are put down to a mark" {
  tab = open_and_set(small_figures)
  tab.click("Retard the eccentric 1°")
  measure_both_ends(tab)
  expect tab.is_visible(css("#rod-advice")) and tab.count(css("#mark-advice")) == 0
  tab.click("1. Find the ends")
  tab.click("Back 1°")
  tab.click("Mark by eye")
  tab.click("2. Set the valve")
  measure_both_ends(tab)
  expect text(tab, ".lead b") == "0.12 mm|0.08 mm"
  tab.click("What do the readings say?")
  expect text(tab, "#eccentric-advice") == "They average 0.10 mm, so leave the eccentric alone."
  expect text(tab, "#mark-advice").ends_with("a mark must be off. Scribe both ends.")
}

// README.md gives this as a limit.
test "a narrow range and a mark by eye can keep the advice hopping, until both ends are scribed" {
  tab = open_with_figures("50.80 127 12.70 3.18 0 3.18 0.35 0.40")
  tab.click("Go to the bench")
  zero = head_end(tab)
  for past_head_end in [1, 180] {
    turn_to(tab, zero + past_head_end)
    tab.click("Mark by eye")
  }

  tab.click("Next: set the valve")
  var said = List<Text>()
  for _ in 0..7 {
    measure_both_ends(tab)
    follow_the_notebook(tab)
    said.push(text(tab, "#eccentric-advice").cut_text(". Turn").0)
    tab.click("What do the readings say?")  // This folds it away for the next round.
  }

  (late, early) = ("They average 0.32 mm, which is late", "They average 0.41 mm, which is early")
  expect said[3..].join("|") == "{early}|{late}|{early}|{late}"
  tab.click("1. Find the ends")
  scribe_both_ends(tab, zero)
  tab.click("Next: set the valve")
  measure_both_ends(tab)
  follow_the_notebook(tab)
  run_on_air(tab)
  expect text(tab, "#verdict") == "Passed at both ends"
}

test "a move of the eccentric that was undone isn't held against it when the rod is moved" {
  tab = open_and_measure()
  advance_eccentric(tab, -10)
  measure_both_ends(tab)
  advance_eccentric(tab, 10)
  if each(false, true) { measure_both_ends(tab) }
  tab.click("What do the readings say?")
  for notches in [5, 11] {
    lengthen_rod(tab, notches)
    expect text(tab, "#rod-advice")
      == "The leads differ by 1.60 mm. Move the rod by half of that, to +0.80 mm."
    expect text(tab, "#eccentric-advice") == "They average 0.44 mm, so leave the eccentric alone."
  }

  expect text(tab, "#rod-change") == "+0.80 mm"
}

test "a move of the rod that was undone isn't held against it when the eccentric is moved" {
  tab = open_tab("/")
  tab.click("The sluggard")
  scribe_both_ends(tab, 292)
  tab.click("Next: set the valve")
  measure_both_ends(tab)
  lengthen_rod(tab, 5)
  measure_both_ends(tab)
  lengthen_rod(tab, -5)
  if each(true, false) { measure_both_ends(tab) }
  advance_eccentric(tab, 1)
  tab.click("What do the readings say?")
  expect text(tab, "#rod-advice") == "The leads differ by 0.00 mm, so leave the rod alone."
  expect text(tab, "#eccentric-advice b") == "to +18°"
}

test "a part that's moved after another move was undone is advised from the readings taken last" {
  tab = open_and_measure()
  for turn in [-10, 10] {
    advance_eccentric(tab, turn)
    measure_both_ends(tab)
  }

  advance_eccentric(tab, 1)
  tab.click("What do the readings say?")
  expect text(tab, "#eccentric-advice")
    == "They average 0.44 mm, so the eccentric was right. Turn it back to 0°."
}

test "the two parts can be advised from two different lines" {
  tab = open_and_measure()
  advance_eccentric(tab, -10)
  measure_both_ends(tab)
  lengthen_rod(tab, 16)
  measure_both_ends(tab)
  advance_eccentric(tab, 10)
  tab.click("What do the readings say?")
  expect text(tab, "#rod-advice") == "The leads differ by 0.00 mm, so leave the rod alone."
  expect text(tab, "#eccentric-advice") == "They average 0.44 mm, so leave the eccentric alone."
}
