import test_tabs { css, open_tab }
import ../helpers { form, open_with_figures, own_key, save_figures, small_figures, text, wheel }

with test_tabs

test "the form is first filled in from the third engine, and its card breaks the tie downward" {
  tab = open_tab("/")
  tab.click("My engine")
  expect form(tab) == "40.00 80.00 10.00 2.50 0.30 3.00 0.40 0.55" and tab.count(css("#card")) == 0
  expect text(tab, "nav [aria-pressed=true]") == "My engine"
  tab.click("Save the figures")
  expect text(tab, "#card dd")
    == "126° to 127°|126°|0.44 mm|2.50 mm|76% of the stroke|65% of the stroke"
  expect tab.is_focused(css("#card-title"))
}

test "each drawing has its own card, which can be looked at again" {
  (figures, card) = each(
    (small_figures, "118° to 120°|119°|0.15 mm|1.38 mm|84% of the stroke|77% of the stroke"),
    (
      "100 150 16 4.5 0.5 3 0.45 0.75",
      "129° to 131°|130°|0.64 mm|3.00 mm|72% of the stroke|56% of the stroke",
    ),
    ("10 50 4 0 0 2 0 0.05", "90° to 91°|91°|0.03 mm|2.00 mm|"),
    ("19.05 44.45 4.77 1 0 1.6 0.16 0.16", "119° only|119°|0.16 mm|1.39 mm|"),
  )

  tab = open_with_figures(figures)
  shown = text(tab, "#card dd")
  expect shown.starts_with(card)
  tab.click("Go to the bench")
  expect tab.count(css("#card")) == 0 and tab.is_visible("Scribe the flywheel")
  tab.click("Figures and setting card")
  expect text(tab, "#card dd") == shown
}

test "a refusal is explained beside its figure, keeps what was typed, and changes nothing" {
  stroke = "This has to be 10 to 100 mm, with two decimals at most."
  (label, typed, beside, words) = each(
    ("Stroke", "", "stroke", stroke),
    ("Stroke", "abc", "stroke", stroke),
    ("Stroke", "19.055", "stroke", stroke),
    ("Connecting rod", "28.57", "connecting_rod", "1.5 to 5 strokes: from 28.58 to 95.25 mm"),
    ("Steam lap", "2.38", "steam_lap", "less than half the travel: from 0.00 to 2.37 mm"),
    ("Exhaust lap", "1.01", "exhaust_lap", "0 up to the steam lap: from 0.00 to 1.00 mm"),
    ("Most lead", "1.38", "most_lead", "less than the widest opening: from 0.10 to 1.37 mm"),
  )

  tab = open_with_figures(small_figures)
  before = (tab.stored(:local, own_key), text(tab, "#card dd"))
  tab.type(label, typed)
  tab.click("Save the figures")
  expect tab.count(css(".field .danger")) == 1 and tab.has_text(css("#about-{beside}"), words)
  expect tab.value(label) == typed and tab.is_focused(label) and tab.count(css("dialog")) == 0
  expect (tab.stored(:local, own_key), text(tab, "#card dd")) == before
  expect before.0 is not none and tab.has_text(css("#card"), "figures that were last saved")
}

test "a range that no whole degree gives is refused with the nearest leads, until it's mended" {
  tab = open_with_figures("19.05 28.58 4.76 1.00 0 1.60 0.13 0.14")
  expect text(tab, "#about-most_lead").ends_with("The nearest leads are 0.12 mm and 0.15 mm.")
  expect tab.stored(:local, own_key) is none and tab.count(css("#card")) == 0
  save_figures(tab, "19.05 28.58 4.76 1.00 0 1.60 0.13 0.15")
  expect tab.count(css(".field .danger")) == 0 and text(tab, "#card dd").starts_with("119° only")
}

test "keys at the board leave the engine on the bench alone" {
  tab = open_tab("/")
  tab.click("My engine")
  tab.press_in("Save the figures", "shift+left")
  tab.click("The limp")
  expect wheel(tab) == "107°"
}
