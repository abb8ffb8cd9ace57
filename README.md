# Setting a Slide Valve

Practice the last adjustment of a model steam engine, in a web page with no server.

1. **Find the ends.** Drag the flywheel round, or nudge it with the buttons or the arrow keys. Scribe it at the same piston reading on both sides of each end, and the dead center is halfway between. Marking by eye is quicker, and the debrief says what it cost you.
2. **Set the valve.** Turn to each mark and measure the *lead*, which is how far that end's port is open. Even the two leads with the valve rod, and size them with the eccentric. The notebook will do the sums if you ask.
3. **Run on air.** Watch and listen. The debrief then shows admission and exhaust round a full turn, names each fault, and explains any limp.

Five engines share one set of dimensions, and the fifth is different each time it's started over. The sixth is your own. The browser remembers which have passed, and keeps each one's marks, readings and adjustments until it's started over. Tabs share them.

    stet run --watch    # serves it at http://127.0.0.1:8080
    stet test           # needs Node 22.15 or later, and Chromium
    stet prove
    stet release        # writes the site to site/dist

It's written in Stet, whose pages are experimental. It has been tried only in Chromium.

## My engine

The sixth engine is made from your own drawing. Its figures are in millimeters, with two decimals at most, and the bounds are included.

| Figure | What's allowed |
|-|-|
| Stroke | 10 to 100 |
| Connecting rod | 1.5 to 5 strokes |
| Valve travel | 4 to 16 |
| Steam lap | 0 or more |
| Exhaust lap | 0 up to the steam lap |
| Port width | 0.5 to 8 |
| Least lead | 0 or more |
| Most lead | No smaller than the least, and less than the widest opening |

- **The figures.** The widest opening is half the travel less the steam lap, or the port width if that's smaller. Figures that no whole degree of the eccentric can pass are refused, with the nearest leads either side. A refusal says beside the figure what's allowed, keeps what was typed, and changes nothing.
- **The setting card** gives the eccentric's angles that pass, and the best: the one whose gauged lead is nearest the middle of the range, or the smaller on a tie. For that it gives the lead, the widest opening and each end's cut-off. It's the debrief's "Well set".
- **The work.** The engine arrives with its rod 0.25 to 0.60 mm out and its eccentric 5° to 12° from the best, drawn afresh at each start over. Scribes go 5% to 30% of the stroke from an end, and marks by eye within 1.25%.
- **The verdict.** It passes when both gauged leads are in your range, opening, and within 0.05 mm of each other. Unless it's reversed, it's late or early just when their average is below or above that range. The debrief says so if a port never opens. If it limps or stalls at a passing setting, the pass stands.
- **A stall or a limp that the adjustments don't explain.** The drawing is never blamed. If the card's best setting runs evenly, the debrief says so, and gives the eccentric's turn to it. Otherwise it says that the real engine may run differently. **The pretend run uses a stock bore and flywheel, which may not suit your engine,** so it can't settle how the real one will run.
- **Keeping it.** Figures, work and pass outlast a reload, and tabs share them. Starting over keeps the figures and the pass. Saving a change to any of the first six figures asks first, and then clears this engine's work and its passes. Saving the same figures changes nothing.
- **Another range of leads.** If the leads are all that differ, saving asks nothing. The flywheel, both adjustments, the marks, a waiting scribe and the notebook stay as they are, and adjustments are still counted from how the engine arrived. The card, the bench and the advice follow the new range at once, in every tab. The next start over draws the engine about the new best angle.

## Choices that the brief left open

- An engine passes when each lead is in the job's range, both ports are opening as the wheel goes forward, and the two leads are close enough to each other. It's judged on what a gauge reads to 0.01 mm at the true dead centers, wherever your marks are. The run on air illustrates that verdict, and doesn't decide it.
- A pass goes by the gauge, and not by the true opening, so an engine that the page shows to be in range never fails. In the first two jobs, two settings pass with one lead at 0.245 mm, where the limit is 0.25.
- A limp is one end doing 54% of the work or more. Uneven puffs alone aren't one: the debrief calls that an even beat, and says that one puff may be louder.
- The rod has a part in a limp if the strong end's share, in whole percent, would be less with only the rod put right. That goes for a rod that's near enough to pass, too. If the engine would stall with a right rod, there's no share to compare.
- A run doesn't count if the page is closed or reloaded during it. The setting is kept, and has to be run again.
- Tabs take turns to save. If two save within a few milliseconds of each other, one pass or one move can be lost.
- Readings from a mark that's a little off can pass and yet average very near a limit. The notebook leaves those alone, and doesn't call them late or early.
- If the present setting hasn't been measured, the notebook advises each part from the latest readings with that part where it is now, or else from the latest of all. With a mark by eye the eccentric affects the leads' difference, so the rod's readings then have to be from the angle that was measured last.
- The eccentric works in a slotted yoke. With the more usual strap and swinging rod, turning the eccentric also shifts the balance a little, so on a real engine expect to go round twice.
- The run's pressures and speeds come from a simple model with made-up constants. They show what a fault does, and don't predict any real engine.
- A run starts with a flick in the direction that the eccentric leads. If the wheel ever stops, the engine has stalled, even if it then kicks back and lurches on.
- The valve events are named for a forward turn, even on an engine that runs backward. Cut-off and release are counted forward from their end's dead center, even past 180°. Admission, compression and a reversed engine's own events are counted the shorter way round.
- A reversed engine's debrief says which leads are closing, and gives the shorter turn of the eccentric to "Well set".

For My engine:
- It opens on the form until figures have been saved, and then on the bench, with a button for the figures and the card. A visit still begins at the first of the five that hasn't passed.
- A comma is taken for a decimal point. A steam lap of half the travel or more is refused beside the lap, since it leaves no opening. Declining to save different figures puts the saved ones back in the form.
- A widest opening that ends in half a hundredth is rounded up on the card, as the gauge would read it.
- If righting the rod and the eccentric wouldn't end a limp, each is still said to have a part if it's wrong and righting it alone would lessen the limp.
- The piston's rule reads to 0.01 mm, unless the dimensions are those of the five. The scribing bands go by what it reads.
- The notebook aims at the card's best angle. Where the gauge reads alike at several angles it stops short, and may need another round. If readings from a mark by eye show neither fault and still don't pass, it says to scribe.
- A pass belongs to the range that it was run with. After a change of leads, even to a wider range, My engine shows as passed only once a run has passed with that range. The earlier pass isn't lost, and shows again when its range is saved again.
- A change of leads leaves each tab at its step, and puts away a debrief for the old range. A run that's under way in another tab is shut off. It earns nothing and never shows a verdict, even if its range is saved again.
- The stroke is always drawn the same length, with the connecting rod in proportion. The valve gear has a scale of its own, since a valve may travel further than its piston. The bridges and the exhaust port aren't among the figures, and are drawn to suit.
- The figures give no bore or flywheel, so the run keeps the five's. It follows the rod's slant and the ports' openings, and not the engine's size. One that doesn't get round once in the run has stalled.

## The rules, and how they're checked

The proofs are about the files in rules/, and say nothing of a call that panics. They cover all six engines, and any figures that are accepted, unless they say otherwise. What the page draws and says, and which function each control calls, is only tested. Below, the *true leads* are what the gauge reads at the exact dead centers, and a *job* is one of the six engines with its limits.

**Valve and piston positions always follow from the linkage.** Neither is stored: both are worked out from the crank's angle and the two adjustments.
- Proved: the table of sines goes once round a circle by steps of a degree, to within its rounding. The crank pin and the eccentric's center are at their own throws and angles, the connecting rod keeps its length, and the valve follows the eccentric's center, each to a micrometer.
- Proved: the piston is at its ends at the two dead centers, and on the five engines nowhere else. The valve goes its whole travel, which on the five is 10 mm, evenly about a middle that only the rod sets, and advancing the eccentric makes it do everything just that much sooner. No port is open to the air and the exhaust at once, and the two ends never take air together.
- Only tested: the five's other dimensions, that both positions match the textbook's formulas, and that the drawing puts the parts there.

**A full turn in whole degrees returns them exactly.**
- Proved: turns add up without error, any number of full turns gives the same two positions, and turning changes nothing but the crank's angle.
- Only tested: turning a drag or a key into degrees, and that a drag right round comes back exactly.

**Unequal openings and wrong timing are diagnosed separately.**
- Proved: the finding about the openings is the same at every angle of the eccentric, and the finding about the timing is the same at every length of the rod. The openings are called unequal just when they differ by more than the limit, and the end that's called wider is the one that the rod favors.
- Proved: the timing is called *reversed* just when the eccentric doesn't lead the crank. A *late* eccentric is behind every angle that can pass, an *early* one is ahead of them all, and one that's on time passes once the rod is right.
- Proved, with both ends scribed and freshly measured: the notebook never moves a part for the other's fault, and moves nothing if the leads pass. If the openings are unequal, its one move puts the rod exactly right.
- Proved, with both ends scribed: the notebook leaves a part alone only if it's right as the engine is now set, however old the readings are.
- Proved, with both ends scribed: moving one part without measuring never changes the figure, the finding or the target that the notebook gives for the other.
- Only tested: where the notebook sends a part when a mark is by eye, or when the engine has been adjusted since it was measured.
- Only tested: which way and how far the notebook turns the eccentric on the five engines, and the turn that a reversed engine's debrief gives. On the five, two rounds of advice on the true leads give a pass from each of the 21,960 settings.

**The engine passes only when both ends meet the job's limits.**
- Proved: it passes just when both true leads are in range, opening, and close enough. It passes just when neither fault is named, and its "Well set" setting does pass. A job with other limits would need those two proved again.
- Proved: My engine is judged by your own range, with leads within 0.05 mm, and is late or early just when they're opening and average outside it.
- Only tested: the figures in the five jobs' limits, and that every passing setting of theirs runs forward with an even beat.

**Any figures that are accepted give an engine that can be passed.**
- Proved: figures are accepted just when they're in bounds and some whole degree gives a lead in their range, and the engine has just those figures. A refusal has an objection beside some figure, and the leads that it gives as nearest are the nearest.
- Proved: the card's angles are just those that pass with a right rod, and its best passes and is nearest the middle, or the smaller on a tie. The engine arrives 0.25 to 0.60 mm and 5° to 12° out.
- Proved: both ends can be scribed, 40° either side. After that, measuring both ends and following the notebook, round after round, ends in a pass. That holds from any setting, and so after a change of leads.
- Only tested: that it takes three rounds at most, reading what's typed, which figure an objection is put beside and the bounds that it gives, and the card's widest opening and cut-offs.

**A pass is shown and saved only for the engine and the setting that earned it.** Adjusting an engine or starting it over doesn't take away a saved pass. Changing My engine's dimensions does.
- Proved: a run is judged by its own engine's limits, and its debrief applies only to that engine, set the same way. One of the five gains a pass just when its own run passes, and no run takes a pass away.
- Proved: My engine's pass is for the saved figures alone, leads included, and is gained just when a run with them passes. A change of leads neither makes a pass nor loses one, and the new range shows as passed just if it had passed before.
- Proved: saving figures that count as a different engine clears the passes and the work, and saving the same figures changes nothing. Saving work never changes a pass or the saved figures.
- Only tested: that other dimensions count as a different engine, so that its work and passes are never mixed with the old one's.
- Checked by the compiler: no handler writes to the browser's storage except through `logbook.record`, and the workshop's `save_bench`, `save_drawing` and `record_own`.
- Only tested: that those save just what the rules give them, that a pass is recorded when a run ends or the air is shut off, and that different dimensions are asked about first, and different leads aren't. After every event in every page test, any debrief that's showing is checked against the bench, and so is any run that's under way. A debrief that shows a pass is checked against the list of engines too.

**A limp is put down to its cause.**
- Proved: an engine that keeps going, forward or backward, is said to limp just when one end does too much of the work, and that's the end that's named. That "too much" is 54% or more is only tested.
- Proved: a limp that's put down to the rod alone goes when the rod is put right. If putting only the rod right would lessen the strong end's share, the rod is among the causes. Both hold because the debrief makes a second run with a right rod. That the words then name the rod, and never clear it, is only tested.
- Proved: on the five engines, the rod is blamed when the openings are unequal in the strong end's favor, and the timing shares that blame if the second run isn't even. Any other limp is put down to the timing, and the rod is named with it just when it adds to the limp.
- Proved: on My engine, neither part is blamed for a limp unless it's found to be wrong, and neither is blamed for one at a passing setting.
- Proved: when My engine passes and doesn't run evenly, the card's best setting is tried. It's said to run evenly just when a run there does.
- Only tested, on generated figures: no run panics, a limp goes when the parts that get all of the blame are put right, they get less only if a passing setting isn't even either, the turn that's given ends at the card's best, and the words never blame the drawing.
- Only tested, at every setting of the five: no run panics, a limp that's put down to the timing is from air that comes late for the way that it runs, and goes when the eccentric is put right, the timing shares the blame only when it's wrong, and an engine that keeps going runs backward just when it's reversed.
- Only tested, at every setting of the five: an engine that's said to run never turns back and has the speed that's given, one that's said to stall is seen to stop, and the debrief owns up to a much louder puff.
- The run itself, and so each end's share of the work, is only tested. So are the valve events, what's said of a port that never opens, and the charts. The tests check that the sound plays without an error, but not how it sounds.

**What you measure can be trusted.**
- Proved: a first scribe is accepted just when it's in the band, and a second just when it's at another place with the same reading. The bench then keeps the exact dead center, for the end that the piston is near, and leaves the other end's mark alone. A mark by eye is where the wheel stands, and on the five engines that's within 15° of its dead center. A refusal changes nothing.
- Proved: measuring at a mark always gives a lead, and loses no earlier reading. A lead that the bench calls current is what the gauge would read at that mark, as the engine is now set. With both ends scribed, those are the leads that the engine is judged on. Each figure in the notebook is what the gauge would read at that end's present mark, with that line's setting.
- Only tested: that the rule reads the piston's place, that the bands are 5% to 30% and 1.25% of the stroke, that every first scribe has a partner, and that the notebook lists all of its readings in order.

**Your work isn't lost.**
- Proved: changing only the leads gives the saved engine the new range, and keeps its wheel and scale, both adjustments, how it arrived, both marks, a waiting scribe and every reading. Nothing has to be measured again.
- Only tested: each tab takes up the new range, and keeps its own wheel and step. If a tab hasn't yet heard of the new range, its work is still saved, but a start over from it is dropped.
- Only tested: marks, readings and adjustments outlast a reload or a closed tab, and carry over to another tab. After every event in every page test, an engine's saved copy is checked against the bench. A turn of the wheel alone isn't saved until you change engines.
- Only tested: if there's no room to save, the page says so and keeps the work for that visit. If a saved reading, scribed mark or rod length can't be true, all five engines start afresh, and the passes stay. My engine is saved apart: if its record can't be true, its figures, work and pass go together, and the five lose nothing.

## The code

| In site/src | |
|-|-|
| rules/ | The linkage, the verdict, a drawing and its figures, the bench, the run on air and whose pass it is, with their claims. There are no vars or views here. |
| workshop.stet | The page's state, what a person can do to it, and the saved engines |
| logbook.stet, sound.stet | The saved passes, and the exhaust's puff |
| app.stet, views/ | What's drawn |

The page uses Stet's look, icons, tabs, dialogs, shortcuts and data table. It leaves out extra/zoomable, since dragging the picture has to turn the flywheel, and the valve has a close-up of its own. It leaves out toasts, since a refused scribe is explained beside its button until the next move, and a refused figure beside its field. The setting card is a list of names and values, and not a table.
