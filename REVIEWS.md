# Reviews

These are as they were written. Every bug below has since been fixed, except the second review's bug 4. So has the click that passed a batch, and the edit of a removed sheet. The short batch is settled, as README's rule 26.

## 2027-01-09, at c6e6207

### Bug: saving an edit deletes the rows that another tab has added

- **Input.** A sheet, Bore, has center line 50, limit 56 and 50 rows of 49 and 51 in turn. Guest has passed batch 1. In one tab, open Edit Bore. In a second tab, add 30 rows by Add measurements. Both tabs now say "80 measurements". Back in the first, change only the name to Shaft, and press Save.
- **Right answer.** Shaft has 80 measurements and Guest's call, since "changing its name or unit clears nothing" (README rule 17) and added rows are saved. Refusing the edit, because the sheet has changed, would lose nothing either.
- **What it did.** It asked "Change the figures of Bore? This clears its calls, and everyone starts it again from batch 1. Logbooks and follow-ups stay." After Change and clear, Shaft had 50 measurements and no call. The 30 rows were gone after a reload too, and nothing had mentioned them.
- **It's easier to miss if the edit is to a figure.** Change the limit to 57 in place of the name. The question is then just the one that's expected, and the sheet again drops from 80 measurements to 50.

A test expects that question when a rename would undo another tab's new limit. None has an edit meet added rows.

### For the owner to decide

Each of these was seen. None breaks a rule, but each could hurt a user.

1. **A few rows a week hide a slow change.** This is README's open question. With center line 50 and limit 56, start with 51, 52, 51, 52, 51, and twice add 52, 51, 52, 51, 52, answering in between. That's 15 in a row above the center line, on Starter, and all three batches say "Rightly passed … You were right to let the line run."
2. **A wrong paste can't be taken back without clearing every call.** The same 25 rows can be added twice with no remark. There's no Undo, so a repeat or a typo can only be mended by Edit, which sends everyone back to batch 1.
3. **Selecting every point can earn "Steady hand".** Pass three quiet batches. On three with a spike at point 10, stop there and select points 1 to 10. All three are "Right stop, extra points", which isn't a right call, yet the report says "Steady hand". Only overlooked signals count against it.
4. **A late call can be made over.** Go on to point 15 of a batch with a spike at point 5, choose Nelson and then Starter, and the batch is back at point 1. The circle's table then shows "Caught on the dot".
5. **A corrected typo still comes back.** Pass a batch of 49, 51, 56.0001, 51, 49, and then edit the third row to 50.0001. The return is "Bore, Batch 1" with the old figure, and passing it is a missed signal.
6. **Typed rows can go without a word.** A click outside Add measurements closes it and drops the text, even after a refusal. Saving an edit of a sheet that another tab has removed closes the form as if it had been saved, where Add measurements would refuse and keep the text.
7. **One browser's storage may be the only copy of the weeks' rows.** With a save that's cut short, the page warns and starts a new circle, and no screen restores `circle.unread`. With storage full, added rows show as added, under a notice that they couldn't be saved, and are gone after a reload.

### What was tried, and held

All of it was on the released site, in Chromium.

- 137 random sessions on sheets, with about 4,500 answers, against a separate model in exact fractions. They mixed added rows, two members, presets and reloads, on scales from the finest to the widest. Verdicts, batches, places and the table of calls all agreed.
- 2,450 made-up charts on 98 random lists of 1 to 12 rules. All 1,821 returns came first and were no bolder, and were subtler when that was promised. None of 127 near misses met a rule. No deal took a tenth of a second, and all 102 possible rules draw their picture.
- 37 odd rows, such as signs, exponents, tabs, other scripts' digits and Windows line ends, and a paste of 20,000.
- Double clicks on Add and Check my call, one press too many at eight widths, the keys on a batch of one point, and a table of calls in pages through an addition, a change of member and an edit.
- Figures beyond 4σ, alone and side by side, in pictures at widths of 1280, 390 and 320.

## 2027-01-09, a second review, at aa2837c

The code hasn't changed since the review above, so its bug is still open. This one found four more. None loses data or changes a mark. Every case is on Starter, with a chosen sheet whose center line is 50 and limit 56.

### Bug 1: an unbroken gentle climb is said to break at each of its rises

- **Input.** The rows are 51, 49, 51, 49.2, 49.7, 50.2, 50.7, 49, 51. Stop at point 7, and select points 4 to 7, which rise at every step.
- **Right answer.** It's a false alarm, and "points 4 to 7 are 4 in a row and the rule needs 6". README rule 9 says that a pattern that's only too short isn't said to break. The page does say that of the steeper 48, 49.5, 50.5, 52. Rule 11 leaves the choice of rule to a guess, but here it chose the climb.
- **What it did.** "The nearest is “6 in a row, all rising or all falling”, but in points 2 to 7, the pattern breaks at points 3, 5, 6 and 7." Points 5, 6 and 7 are ringed as "Doesn't fit", so someone who did see a slow rise is told that it wasn't one.
- **Also seen** on the same rows mirrored into a fall, and on 3 of 633 made-up charts that were stopped in this way. One had −0.4, 1.3, 0.8, −0.3, −0.2, 0.1 and 0.2σ.

### Bug 2: the map puts members with no false alarm in "Chases noise"

- **Input.** There are 150 rows, with 51 in the odd ones and 49 in the even ones, except that batches 4 to 6 start with eight of 51. Six members each pass batches 1 to 3, and catch the other three on the dot. Open Circle.
- **Right answer.** All six pins are in "Steady". The table beside the map gives each "Steady hand" and 0 of 3 false alarms.
- **What it did.** The pins run along the False alarms axis in a row. The fifth and sixth are past the line, in "Chases noise", at widths of 1280 and 390. Members who drill on one sheet can easily have the same score. With 40 alike, the row runs off the page.

### Bug 3: a batch that comes again has the sheet's old name and unit

- **Input.** The sheet is Bore, its unit is "in", and its rows are 49, 51, 56.0001, 51, 49. Pass it. Edit the name to Shaft and the unit to "mm". Go on until the batch comes again, stop at point 3, and select it.
- **Right answer.** The chart says Shaft and mm, and so the logbook says Shaft. README says that "a batch that comes again looks like any batch until it's answered", and that "the logbook keeps the name that a sheet had when the batch was answered".
- **What it did.** Under "Drill on Shaft", the chart is headed "Bore" and reads "49 in". On a longer sheet, the batches before it said Shaft and mm, so the return gives itself away. The new line in the logbook is "Bore, batch 1, as a return".

### Bug 4: "You selected…" names a point that wasn't selected

- **Input.** The rows are 49, 51, 57, 55, 55, 49. Stop at point 5, and select just points 4 and 5.
- **Right answer.** "Caught, 2 points late", and the signal that was selected is points 4 and 5.
- **What it did.** The mark is right, but it says "You selected another signal: points 3 to 5 were above +2σ." Point 3 is the spike that the learner left out.

### For the owner to decide

Each of these was seen. None breaks a rule, but each could hurt a user.

1. **A click that's meant to pause Auto-feed can pass the batch.** At the last point, Pass the batch takes that button's place. With a spike at point 24, a click there just after point 25 arrived was "Missed signal". On a sheet, that call stays.
2. **Someone who overlooks every spike is in the map's "Steady" corner.** Pass three quiet batches and then six charts with a spike. The report says "Overlooks spikes, 6 of 6", beside a pin at the best spot on the map. Its ring is dashed, but only for lack of slow changes.
3. **A stop that's two points early on a climb can still be blamed on a run.** This is rule 11's best guess. With 49, 51, 49, 52, 50.2, 51, 52, 53, 49, stop at point 8 and select the rising points 5 to 8. The nearest is "8 in a row on one side of the center line". Of the 633 made-up charts in bug 1, 194 were put down to a rule other than the climb.
4. **The best guess can be about none of the selected points.** With 51 and 49 in turn, stop at point 5 and select point 3. The reason is that "points 4 and 5 are 2 in a row and the rule needs 6", of a climb.

### What was tried, and held

All of it was on the released site, in Chromium.

- About 8,400 answers, on sheets and made-up charts, with Starter and random lists. The points that the reasons name were checked against a separate model, which led to bugs 1 and 4. The tallies, lateness and results by rule agreed on all 357 reports.
- Saves that were made by four earlier versions, back to the first. Each opened with the same report, and could be played on. A tab that was left open on the version before Add measurements didn't overwrite the added rows, and said that it couldn't save.
- The odds of the presets' eight rules, and of Starter, were within two points of a separate simulation.
- Double clicks on removing a rule or a member and on saving new figures, Undo, the cluster's sliders, a held Enter, and a drag from the box of rows to outside its dialog.
- Taps on all 25 points and a sweep, by emulated touch, at three phone sizes. A marked batch in dark mode.
- 31 odd names, such as other scripts, markup and a NUL, through a reload.
- 40 members with full logs, and 8 sheets of 500. The slowest screen was Sheets, at about a second.
