# Reviews

## 2027-01-09, at c6e6207

### Bug: saving an edit deletes the rows that another tab has added

- **Input.** A sheet, Bore, has center line 50, limit 56 and 50 rows of 49 and 51 in turn. Guest has passed batch 1. In one tab, open Edit Bore. In a second tab, add 30 rows by Add measurements. Both tabs now say "80 measurements". Back in the first, change only the name to Shaft, and press Save.
- **Right answer.** Shaft has 80 measurements and Guest's call, since "changing its name or unit clears nothing" (README rule 17) and added rows are saved. Refusing the edit, because the sheet has changed, would lose nothing either.
- **What it did.** It asked "Change the figures of Bore? This clears its calls, and everyone starts it again from batch 1. Logbooks and follow-ups stay." After Change and clear, Shaft had 50 measurements and no call. The 30 rows were gone after a reload too, and nothing had mentioned them.
- **It's easier to miss if the edit is to a figure.** Change the limit to 57 in place of the name. The question is then just the one that's expected, and the sheet again drops from 80 measurements to 50.

A test expects that question when a rename would undo another tab's new limit. None has an edit meet added rows.

### For the owner to decide

Each of these was seen. None breaks a rule, but each could hurt a user.

1. **A few rows a week hide a slow change.** This is README's open question. With center line 50 and limit 56, start with 51, 52, 51, 52, 51, and twice add 52, 51, 52, 51, 52, answering in between. That's 15 in a row above the center line, on Starter, and all three batches say "Rightly passed … You were right to let the line run."
2. **A wrong paste can't be taken back without clearing every call.** The same 25 rows can be added twice with no remark. There's no Undo, so a repeat or a typo can only be mended by Edit, which sends everyone back to batch 1.
3. **Selecting every point can earn "Steady hand".** Pass three quiet batches. On three with a spike at point 10, stop there and select points 1 to 10. All three are "Right stop, extra points", which isn't a right call, yet the report says "Steady hand". Only overlooked signals count against it.
4. **A late call can be made over.** Go on to point 15 of a batch with a spike at point 5, choose Nelson and then Starter, and the batch is back at point 1. The circle's table then shows "Caught on the dot".
5. **A corrected typo still comes back.** Pass a batch of 49, 51, 56.0001, 51, 49, and then edit the third row to 50.0001. The return is "Bore, Batch 1" with the old figure, and passing it is a missed signal.
6. **Typed rows can go without a word.** A click outside Add measurements closes it and drops the text, even after a refusal. Saving an edit of a sheet that another tab has removed closes the form as if it had been saved, where Add measurements would refuse and keep the text.
7. **One browser's storage may be the only copy of the weeks' rows.** With a save that's cut short, the page warns and starts a new circle, and no screen restores `circle.unread`. With storage full, added rows show as added, under a notice that they couldn't be saved, and are gone after a reload.

### What was tried, and held

All of it was on the released site, in Chromium.

- 137 random sessions on sheets, with about 4,500 answers, against a separate model in exact fractions. They mixed added rows, two members, presets and reloads, on scales from the finest to the widest. Verdicts, batches, places and the table of calls all agreed.
- 2,450 made-up charts on 98 random lists of 1 to 12 rules. All 1,821 returns came first and were no bolder, and were subtler when that was promised. None of 127 near misses met a rule. No deal took a tenth of a second, and all 102 possible rules draw their picture.
- 37 odd rows, such as signs, exponents, tabs, other scripts' digits and Windows line ends, and a paste of 20,000.
- Double clicks on Add and Check my call, one press too many at eight widths, the keys on a batch of one point, and a table of calls in pages through an addition, a change of member and an edit.
- Figures beyond 4σ, alone and side by side, in pictures at widths of 1280, 390 and 320.
