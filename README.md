# Setting a Slide Valve

This page lets you practice the last adjustment of a model steam engine before you make it on your own. You find the two ends of the piston's stroke, measure how far the valve has opened each port there, and adjust the valve rod and the eccentric. A pretend run on air then shows how you did.

Five engines come with the page. They share one set of dimensions, and the fifth is different each time it's started over. The sixth, *My engine*, is made from your own drawing. There's no server: your browser keeps your work and your passes.

## Start it

You need Stet, and Node 22.15 or later. Run this in the project's folder, and open http://127.0.0.1:8080.

    stet run --watch

## Set your first engine

Your first visit opens on *The limp*, with its flywheel at 107°. Turn the wheel by dragging it, or with the buttons or the arrow keys.

1. **Find the head end.** Turn to 77°, where the piston's rule reads 5.7 mm, and press **Scribe the flywheel**. Turn back to 357°, where it reads 5.7 mm again, and scribe. The *dead center* is halfway between, and the page marks it at 37°.
2. **Find the crank end.** Scribe at 257° and at 177°, where the rule reads 36.4 mm. That mark is at 217°. Press **Next: set the valve**.
3. **Measure both leads.** The *lead* is how far a port is open at its dead center. For each end, press **To mark** and then **Measure**. The head end reads 1.24 mm, and the crank end −0.36 mm. This job wants both from 0.25 to 0.70 mm, and within 0.10 mm of each other.
4. **Ask the notebook.** The rod evens the two leads, and the eccentric sizes them. Open **What do the readings say?** It says "The leads differ by 1.60 mm. Move the rod by half of that, to +0.80 mm", and "They average 0.44 mm, so leave the eccentric alone."
5. **Lengthen the rod.** Press **+0.25** three times and **+0.05** once. Measure both ends again, and each reads 0.44 mm.
6. **Run it.** Press **Next: run it on air**, and **Turn on the air**. When it stops, the *debrief* says "Passed at both ends" and "It runs at 68 rpm with an even beat."

The debrief also shows admission and exhaust round a full turn, names each fault, and explains any limp. Marking an end by eye is quicker than scribing it, and the debrief says what that cost you.

## My engine

Choose **My engine**, and give these figures in millimeters, with two decimals at most. The bounds are included.

| Figure | What's allowed |
|-|-|
| Stroke | 10 to 100 |
| Connecting rod | 1.5 to 5 strokes |
| Valve travel | 4 to 16 |
| Steam lap | 0 or more, and less than half the travel |
| Exhaust lap | 0 up to the steam lap |
| Port width | 0.5 to 8 |
| Least lead | 0 or more |
| Most lead | No smaller than the least, and less than the widest opening |

The first six are the engine's *dimensions*, and the last two are its *range*. The widest opening is half the travel less the steam lap, or the port width if that's smaller. Saving the figures gives you an engine to set, and a *setting card* to take to your own bench.

## Limits

- **The run doesn't predict a real engine.** It's a simple model with made-up constants. It follows the connecting rod's slant and the ports' openings, but not the engine's size, and it uses a stock bore and flywheel that may not suit yours.
- **With a narrow range and a mark by eye, the notebook can hop between two angles for ever.** Scribing both ends cures that.
- The eccentric works in a slotted yoke. With the more usual strap, turning it also shifts the balance a little, so on a real engine expect to go round twice.
- A run doesn't count if the page is closed or reloaded during it. The setting is kept, so run it again.
- If two tabs save within a few milliseconds of each other, one pass or one move can be lost.
- Stet's pages are experimental, and this one has been tried only in Chromium.

## What is proved, and what is only tested

The main rules of the linkage, the scribing, the verdict and the passes are proved, and so is most of the notebook's advice when both ends are scribed. The run on air is only tested. So is all that the page draws and says, which function each control calls, and what goes to the browser's storage. The sound is tested to play, but not for how it sounds.

A proof covers all six engines and any accepted figures, unless it says otherwise. It says nothing of a call that panics. [Every rule](#every-rule), below, says which way each one is checked. You don't need it to use the page.

## The code

    stet prove
    stet test           # needs Chromium too
    stet release        # writes the site to site/dist

| In site/src | What it holds |
|-|-|
| rules/ | The rules and their claims, with no vars or views |
| workshop.stet | The page's state, and what a person can do to it |
| saves.stet | All that the browser keeps |
| playback.stet, sound.stet | The wheel's movement, and the exhaust's puff |
| app.stet, views/ | What's drawn and said |

A file's tests are beside it, and new_figures.tests has every change to My engine's figures. The page's tests share helpers.tests, and the rules' tests share rules/helpers.tests. If you change a saved type, run `stet accept` and commit saved/. My engine's record is at its second version, which builds from before that can't read.

The page uses Stet's look, icons, tabs, dialogs, shortcuts and data table. It leaves out extra/zoomable, since dragging has to turn the flywheel, and the valve has its own close-up. It leaves out toasts, since a refused scribe is explained beside its button until the next move, and a refused figure beside its field. The setting card is a list of names and values, and not a table.

## Every rule

### The linkage

Proved:
- Both positions are worked out from the crank's angle and the two adjustments. The crank pin and the eccentric's center are at their own throws and angles, the connecting rod keeps its length, and the valve follows the eccentric's center, each to a micrometer. The table of sines goes once round a circle by degrees, to within its rounding.
- The piston is at its ends at the dead centers, and on the five engines nowhere else. The valve goes its whole travel, 10 mm on the five, evenly about a middle that only the rod sets. Advancing the eccentric makes it do everything just that much sooner.
- No port is open to the air and the exhaust at once, and the two ends never take air together.
- Turns add up without error, and change nothing but the crank's angle. Full turns return both positions exactly.

Only tested:
- The five engines keep their other dimensions, such as their laps. Both positions match the textbook's formulas and are drawn there. Drags and keys turn the wheel by whole degrees, and a drag right round comes back exactly.
- The stroke is always drawn the same length, with the connecting rod in proportion. The valve gear has its own scale, and the bridges and the exhaust port are drawn to suit.

### Marks and readings

Proved:
- A first scribe is accepted just when it's in the scribing band, and a second just when it's at another place with the same reading. The pair marks the nearer end's exact dead center, and leaves the other mark alone. Both ends can always be scribed, 40° either side.
- A mark by eye is where the wheel stands, which on the five is within 15° of dead center. A refused scribe or mark changes nothing.
- Measuring at a mark always gives a lead, and loses no earlier reading. Each lead on the bench or in the notebook is what the gauge would read at that end's present mark, with that setting. With both ends scribed, the bench's leads are the ones that are judged.

Only tested:
- The rule reads the piston's place to 0.1 mm with the five's dimensions, and to 0.01 mm with any others. By that reading, scribes go 5% to 30% of the stroke from an end, and marks by eye within 1.25%. Every first scribe has a partner.

### The verdict

An engine is judged on its *true leads*, which are what a gauge reads to 0.01 mm at the exact dead centers, wherever your marks are. So a true lead that's shown in range never fails for being outside it, and in the first two jobs 0.245 mm meets a limit of 0.25. The run doesn't decide the verdict, so a pass stands even if the engine limps or stalls.

Proved:
- An engine passes just when both true leads are in range, opening, and close enough to each other. That's just when neither fault is named, and its "Well set" setting does pass. A job with other limits would need those last two proved again.
- The openings are *unequal* just when they differ by more than the limit, and the wider end is the one that the rod favors. That finding is the same at every angle of the eccentric.
- The timing is *reversed* just when the eccentric doesn't lead the crank. A *late* eccentric is behind every angle that can pass, an *early* one is ahead of them all, and one that's on time passes once the rod is right. That finding is the same at every length of the rod.
- My engine's leads have to be in your range, and within 0.05 mm. It's late or early just when they're opening and average outside that range.

Only tested:
- The five keep their own limits, and each of their passing settings runs forward with an even beat.
- A reversed engine's debrief says which leads are closing, and gives the eccentric's shorter turn to "Well set".

### The notebook

Proved, with both ends scribed:
- From fresh readings, it never moves a part for the other's fault, and moves nothing if the leads pass. If the openings are unequal, its one move puts the rod exactly right.
- It leaves a part alone only if that part is right now, however old the readings are. Moving one part without measuring never changes what it says of the other.
- On My engine, measuring and following it, round after round, ends in a pass from any setting.

Only tested:
- It lists all of its readings in order. From true leads it takes two rounds at most on the five, at each of their 21,960 settings, and three on My engine. There it aims at the card's best angle, and stops short where the gauge reads alike at several.
- If the present setting hasn't been measured, it advises each part from the latest readings with that part where it is now, or else from the latest of all. With a mark by eye, the rod's readings also have to be from the angle that was measured last.
- Readings from a mark by eye that pass are left alone, however near a limit they average. If they show neither fault and still don't pass, it says to scribe.

### The run, and a limp's blame

A *limp* is one end doing 54% of the work or more. A part *adds to* a limp if putting just that part right would lessen the strong end's share, in whole percent. If the engine would then stall, there's no share to compare.

Proved, given each end's share:
- An engine that keeps going, either way, is said to limp just when one end does too much, and that end is named.
- A rod that adds to a limp is always among its causes, even if it's near enough to pass. A limp that's put down to the rod alone goes when the rod is put right. The debrief makes a second run with a right rod to find out.
- On the five, the rod is blamed when the openings are unequal in the strong end's favor, and the timing shares the blame if the second run isn't even. Any other limp is put down to the timing, and to the rod only if it adds to it.
- On My engine, a part is blamed only if the verdict finds it wrong, so neither is at a passing setting. If a passing setting doesn't run evenly, the card's best is tried, and is said to run evenly just when it does.

Only tested, at every setting of the five:
- No run panics. A run starts with a flick the way that the eccentric leads, and goes backward just when the timing is reversed. An engine that's said to run never turns back, and has the speed that's given. One whose wheel ever stops has stalled, even if it then lurches on.
- A limp that's put down to the timing is from air that comes late for the way it runs, and goes when the eccentric is put right. The timing shares the blame only when it's wrong.
- Uneven puffs alone are an even beat, though the debrief says that one may be louder.

Only tested, on examples and generated figures:
- No run panics, and an engine that doesn't get round once has stalled. The shares and the figure of 54% are only tested too.
- The words name a rod that's among the causes, and never clear it. They never blame the drawing.
- A limp goes when the parts that get all of the blame are put right. They get less only if a passing setting limps or stalls too, and then each wrong part that adds to the limp is named.
- When the card's best is tried and runs evenly, the debrief gives the eccentric's turn to it. Otherwise it says that the real engine may run differently.
- The charts draw each port and the speed round a full turn. The valve events are named for a forward turn, even on an engine that runs backward. Cut-off and release are counted forward from their own dead center, even past 180°. Admission, compression and a reversed engine's own events are counted the shorter way round. A port that never opens is said to.

### My engine's figures

Proved:
- Figures are accepted just when they're in bounds and some whole degree of the eccentric gives a lead in their range. The engine then has just those figures. A refusal objects to some figure, and any leads that it gives as the nearest either side are the nearest.
- The card's angles are just those that pass with a right rod. Its *best*, which is the debrief's "Well set", passes and has the gauged lead nearest the middle of the range, or is the smaller on a tie.
- The engine arrives with its rod 0.25 to 0.60 mm out, and its eccentric 5° to 12° from the best.
- Saving the same figures changes nothing. Saving other dimensions clears the engine's work and all of its passes.
- Saving only another range keeps the wheel and its scale, both adjustments and where they're counted from, the marks, a waiting scribe and every reading.

Only tested:
- My engine opens on the form until figures are saved, and then on the bench, with a button for the figures and the card. A comma is taken for a decimal point. A refusal says what's allowed beside the figure at fault, keeps what was typed, and changes nothing.
- For the best angle, the card gives the lead, each end's cut-off and the widest opening, with half a hundredth rounded up.
- Other dimensions are asked about first, and declining puts the saved figures back in the form. Another range isn't asked about.
- In every tab, the card, the bench and the advice follow a new range at once. Each tab keeps its wheel and its step, and puts away a debrief for the old range.
- A run that's under way when another tab changes the figures is shut off. It earns nothing and shows no verdict, even if its figures come back.
- A tab that hasn't yet heard of a new range still has its work saved, but not a start over. It may show "Not set yet" for the old range, but never a pass.
- Starting over keeps the figures, and draws the faults afresh about the present best angle.

### Passes

Proved:
- A run is judged by its own engine's limits, and its debrief applies only to that engine, set the same way.
- An engine gains a pass just when its own run passes, which for My engine has to be with the saved figures. No run takes a pass away.
- My engine's pass belongs to the range that it was run with. Another range, even a wider one, shows as passed just if it has passed before, and the earlier pass shows again with its own range. Saving work changes neither the passes nor the figures.

Only tested:
- A pass is recorded when its run ends or the air is shut off, and outlasts adjusting the engine or starting it over. A visit begins at the first of the five that hasn't passed.
- After every event in every page test, any debrief or run is checked against the bench, and a debrief that shows a pass is checked against the list of engines.

### What's saved

The compiler checks that no handler writes to storage except through the workshop's `save_bench`, `save_drawing` and `log_result`. It's proved that My engine's record from an earlier page, once it's been read, has the same work and passes in today's form. The rest is only tested:
- Each engine's marks, readings and adjustments are kept until it's started over. They outlast a reload or a closed tab, and tabs share them, along with the passes and My engine's figures. After every event in every page test, the saved copy is checked against the bench. A turn of the wheel alone isn't saved until you change engines.
- If there's no room to save, the page says so, and keeps the work for that visit.
- If a saved reading, scribed mark or rod length of the five can't be true, all five start afresh, and their passes stay. If My engine's record can't be true, its figures, work and passes go together, and the five lose nothing.
