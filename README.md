# Setting a Slide Valve

Practice the last adjustment of a model steam engine, in a web page with no server.

1. **Find the ends.** Drag the flywheel round, or nudge it with the buttons or the arrow keys. Scribe it at the same piston reading on both sides of each end, and the dead center is halfway between. Marking by eye is quicker, and the debrief says what it cost you.
2. **Set the valve.** Turn to each mark and measure the *lead*, which is how far that end's port is open. Even the two leads with the valve rod, and size them with the eccentric. The notebook will do the sums if you ask.
3. **Run on air.** Watch and listen. The debrief then shows admission and exhaust round a full turn, names each fault, and explains any limp.

There are five engines, and the last is different every time. The browser remembers which have passed. Marks, readings and adjustments last until the page is reloaded.

    stet run --watch    # serves it at http://127.0.0.1:8080
    stet test           # needs Node 22.15 or later, and Chromium
    stet prove
    stet release        # writes the site to site/dist

It's written in Stet, whose pages are experimental. It has been tried only in Chromium.

## Choices that the brief left open

- An engine passes when each lead is in the job's range, both ports are opening as the wheel goes forward, and the two leads are close enough to each other. It's judged on what a gauge reads to 0.01 mm at the true dead centers, wherever your marks are. The run on air illustrates that verdict, and doesn't decide it.
- The eccentric works in a slotted yoke. With the more usual strap and swinging rod, turning the eccentric also shifts the balance a little, so on a real engine expect to go round twice.
- The run's pressures and speeds come from a simple model with made-up constants. They show what a fault does, and don't predict any real engine.

## The rules, and how they're checked

**Valve and piston positions always follow from the linkage.** Neither is stored: both are worked out from the crank's angle and the two adjustments.
- Proved: the connecting rod keeps its length to a micrometer, the piston reaches its ends only at the two dead centers, and the valve swings evenly about a middle that only the rod sets. No port is open to the air and the exhaust at once, and the two ends never take air together.
- Only tested: that the table of sines is right, that both positions match the textbook's formulas, and that the drawing puts the parts there.

**A full turn in whole degrees returns them exactly.**
- Proved: turns add up without error, any number of full turns gives the same two positions, and turning changes nothing but the crank's angle.
- Only tested: turning a drag or a key into degrees.

**Unequal openings and wrong timing are diagnosed separately.**
- Proved: the finding about the openings is the same at every angle of the eccentric, and the finding about the timing is the same at every length of the rod. The openings are called unequal just when they differ by more than the limit. An engine that fails always has a fault named. The notebook's advice never moves a part for the other's fault.
- Only tested: telling late, early and reversed timing apart, the size of the advice, and the words on the page. From each of the 21,960 settings, two rounds of advice on true readings pass each job.

**The engine passes only when both ends meet the job's limits.**
- Proved: it passes just when both true leads are in range, opening, and close enough. Each job has a setting that passes.
- Only tested: that the page shows and remembers a pass only for the engine that earned it, and that every passing setting runs forward with an even beat.

**What you measure can be trusted.**
- Proved: any pair of scribes that's accepted gives the exact dead center. A lead that the bench calls current is what the gauge would read at that mark, as the engine is now set.
- Only tested: that good scribes are accepted, that a reading appears once it's taken, and the notebook's table.

The run on air, the valve events and the charts are only tested. The tests check that the sound plays without an error, but not how it sounds.

## The code

| In site/src | |
|-|-|
| rules/ | The linkage, the verdict, the bench and the run on air, with their claims. There are no vars or views here. |
| workshop.stet | The page's state, and what a person can do to it |
| logbook.stet, sound.stet | The saved passes, and the exhaust's puff |
| app.stet, views/ | What's drawn |

The page uses Stet's look, icons, tabs, dialogs, shortcuts and data table. It leaves out extra/zoomable, since dragging the picture has to turn the flywheel, and the valve has a close-up of its own. It leaves out toasts, since a refused scribe is explained beside its button until the next move.
