# Reviews

## 2027-01-09, of 442c350

Two bugs, both in what My engine's debrief says. I found no wrong verdict, no panic, and no work lost by a change of leads.

Figures are in the form's order. "The small engine" is 19.05, 44.45, 4.76, 1.00, 0, 1.60, 0.10, 0.20. "Set it" means to scribe both ends, measure them and follow the notebook.

### Bugs

**1. The debrief says "the valve rod isn't why" of a limp that the rod causes.**
- Input: save 19.05, 44.45, 4.76, 0.40, 0, 0.80, 0.10, 0.20, and set it to the card's 103°. Lengthen the rod 0.35 mm, advance the eccentric 10°, and run on air. The engine can also arrive set like that.
- It said: "The head end does 66% of the work, and the valve rod isn't why. The connecting rod's slant makes the two strokes differ, so wrong timing costs one more."
- Right answer: the rod has a part in this limp, and mustn't be cleared. Put only the rod right, and the head end falls from 66% to 44%, so that the crank end is the strong one. The slant and the timing favor the other end from the one that they're said to explain. SPEC.md has the debrief explain any limp, and README.md says that a limp is put down to its cause.
- It happens on the small engine too. Set it, shorten the rod 0.25 mm, and retard the eccentric 24°. The head end does 58%, "and the valve rod isn't why". With only the rod put right, it does 45%.

**2. A run that earned nothing is later shown as a pass.** This one is minor.
- Input: set the small engine, which has never passed, and turn on the air. While it runs, save leads of 0.20 to 0.30 in a second tab, and then 0.10 to 0.20 again.
- It did: the first tab's run stopped, with no debrief. After the second save that tab showed "Passed at both ends" and "Set it again", though the list of engines didn't show My engine as passed.
- Right answer: no verdict until it's run again. README.md says that such a run "is shut off, and earns nothing". The debrief and the list shouldn't disagree about whether a run passed.

### For the owner to decide

I saw each of these. They look deliberate, or could be.
- **A wide range blames the drawing for what the eccentric does.** The small engine with leads of 0.10 to 1.10 passes at 147° and stalls, and "the drawing's proportions are to blame, not the rod or the eccentric". At 133° it runs evenly. That follows README.md, but could make someone doubt a sound drawing.
- **A lead can read wider than its port.** On bug 1's engine, with the rod 0.60 mm long and the eccentric at 115°, the crank end measures 1.21 mm. The port is 0.80 mm wide, and the page says that a lead is "how far a port is open".
- **An event just past the far dead center reads as a very early one.** With 10, 50, 4, 0, 0, 2, 0, 0.05, a right rod and 81°, cut-off is "171° before", beside "179° after" for "Well set". It's really 10° later.
- **"Set it again" clears the marks and the notebook without asking.** It's the main button after a pass, which is when someone may want to try another range. "Start over" does ask.
- **Widening the range hides a pass,** though the setting still passes. It comes back with the old range.
- **A reload** puts the flywheel back where it was last saved, and a run that's under way earns nothing.
- **Two tabs that save at the same moment can lose a change of leads,** as well as a move. One or the other was lost in 19 of 20 tries at once, in 4 of 20 at 5 ms apart, and in none at 20 ms or more.
- **A damaged record of My engine goes without a word.** With its last few bytes cut off, the form opened as if no figures had been saved.

### What I tried

All on the released site in Chromium, apart from the search for limps, which called the rules.
- The ticket's cases, or near variants of them, and the five engines from arrival to a pass.
- 50 random drawings, many with figures at their bounds, against a model of my own. Each card matched, a change of leads in mid-job kept the work, and the notebook led to a pass. Nine more were rightly refused.
- Limps on some 300 drawings, each compared with a run with the rod put right.
- A change to each of the other six figures, odd text in a field, a notebook of 112 lines, two full turns by dragging, the keys, and full storage.
- A second tab that was frozen, came back by the Back button, or had "Start over" open during a change of leads.
- Pictures of four drawings, three of them extreme, on a screen 390 wide.

### What the claims allow

In a scratch copy, `stet prove` still passed with all four of these slips. README.md now calls those parts only tested.
- A change of port width counts as a change of leads, and keeps the work.
- Work from a tab that hasn't heard of new leads is always dropped.
- The notebook gives a wrong target for the rod, from a mark by eye or from older readings.
- A limp starts at 64% of the work.

## 2027-01-09, a second review, of d0e088c

One new bug, a minor one in the notebook. I found no wrong verdict, no panic and no lost work. The code hasn't changed since the review above, so its two bugs stand. I use its terms here.

### Bugs

**1. After one move, the notebook drops the latest readings for older ones, and finds a fault in a part that's right.**
- Input: on The limp, scribe both ends and measure them. Retard the eccentric 10° and measure both. Advance it 10°, back to where it was, and measure both. The notebook rightly says to move the rod to +0.80 mm, and "They average 0.44 mm, so leave the eccentric alone." Now lengthen the rod 0.25 mm, as it asks.
- It said: "They average −0.31 mm, which is late. Turn the eccentric to +1°." It still said so with the rod at +0.80 mm, where a run passes with "The eccentric is right".
- Right answer: leave the eccentric alone. It hasn't moved since the latest readings found it right, and −0.31 mm is from the trial that was undone. SPEC.md has the two faults diagnosed separately, and here a move of the rod alone changes what's said of the timing.
- It happens the other way round too. On The sluggard, scribe and measure, lengthen the rod 0.25 mm and measure, and shorten it again and measure. Advance the eccentric 1°, and "leave the rod alone" becomes "The leads differ by 0.50 mm. Move the rod by half of that, to 0.00 mm", which is where it is.
- On The limp, following the wrong advice still passed.

### For the owner to decide

I saw each of these. README.md allows the first two, but they could hurt.
- **A small drawing's "proportions" are blamed for its size.** Set 19.05, 44.45, 4.76, 1.60, 0, 1.60, 0.10, 0.20, and run it. It passes and stalls, and "the drawing's proportions are to blame". Double all eight figures, and at the same 137° it runs evenly at 51 rpm. Even the five's own proportions get the blame for a limp at two fifths of their size: 16, 32, 4, 1.00, 0.12, 1.20, 0.16, 0.22. README.md says that the run keeps the five's bore and flywheel, but the page doesn't, so someone could doubt a sound drawing that he has spent a year building.
- **With a mark by eye, the notebook can hop between two angles for ever.** Save 50.80, 127, 12.70, 3.18, 0, 3.18, 0.35, 0.40. Mark the head end by eye 1° past its dead center and the crank end exactly, and keep measuring and following the notebook. The leads average 0.32 mm, "late", then 0.41 mm, "early", and so on. It never says to scribe, though the debrief does. The small engine does the same with leads of 0.15 to 0.15, and its rule reads 0.00 mm at that mark. I found no such loop on The limp, Fresh from the bench or Show day.
- **On a screen 320 wide,** step 2 spills out of its panel, and the right-hand buttons run just off the screen. They're on the screen at 344.

### What I tried

All on the released site in Chromium, apart from the searches, which called the rules.
- Work and passes saved by builds of 22a17d0 and 97a37f4, from before My engine and before the change of leads. All of it opened unchanged.
- Going back to a setting that had been measured, and a search of marks by eye, up to 12° out, for advice that never ends.
- Drawings that differ only in scale. Searches for the rod being blamed for a limp that it lessens, and for a dying engine that's said to run, found none.
- Storage blocked altogether, and a second tab on the five engines that was frozen, came back by the Back button, or made an adjustment during a run.
- Double clicks on six sizes of screen, keys under an open dialog, a full turn by touch, and taps on the chart.
- Numbers of 400 digits, fractions, units and full-width digits in the form.
