# Signal or Ordinary Scatter

A control chart drill for a factory's quality circle. Measurements arrive one at a time, and you decide whether to carry on or stop the line. It learns whether you chase noise or overlook slow changes, and deals your next charts to suit.

- **Drill.** Press Next point, or turn on Auto-feed. As soon as a listed rule is met, press Stop the line and select the points that justify it, by clicking, dragging or the arrow keys. If none is met by the last point, pass the batch. The chart then shows what happened.
- **Rules.** Switch, edit, add and remove rules of seven kinds, or take the Western Electric or Nelson set. Each says how often ordinary scatter meets it by chance.
- **Sheets** keeps the circle's own measurements, and compares everyone's calls on them. Press Add measurements to paste in each week's rows. Once there's a sheet, Drill offers the choice between it and made-up charts.
- **Report** names your habit, with results by rule and a logbook. **Circle** lets several people take turns, and puts them on one map.

It has no server, and keeps everything in the browser. It's written in Stet, whose pages are experimental, and has been tried only in Chromium.

    stet run --watch    # serves it locally
    stet test           # runs the tests
    stet prove          # proves the claims
    stet release        # writes the site to site/dist

## The rules that it keeps

From the brief:

1. Marking uses only the points shown so far and the active rules. A signal that comes by chance counts like any other.
2. A near miss never satisfies any active rule, anywhere on its chart.
3. Lateness is counted in whole points from the first moment that any signal was complete, whichever signal you select.
4. A missed signal returns in a subtler form, and a false alarm brings a sequence that falls just short.

From the owner:

5. **A return that's cut short by a false alarm waits,** and the verdict says that it's still to come, with no number of charts. The false alarm is marked and logged like any other, and brings its near miss within 3 charts. A waiting return takes that member's next chart on which no follow-up is due, in the form that it was owed, so it never delays a follow-up. Several go in the order that they began waiting, and one that's cut short again goes to the back. At most one waits for each of the seven kinds of rule, and the one that's already waiting stays. Waiting returns are saved.
6. **What's owed outlasts an edit of its rule.** When the turn of a follow-up or a waiting return comes and its rule isn't active, it passes to the first active rule of the same kind on the list. A return keeps the form that it was owed, as far as the new list allows. If no rule of that kind is on, a return is dropped, and a near miss becomes one of some active rule.
7. **With the list unchanged, no return stands out more than what was missed,** at its peak or on average. The average uses each kind's own measure, over the signal's points, or its steps for a climb or a zigzag, and leaves out a cluster's gaps. "A subtler form" promises a lower peak and an average that's no higher, and the page says it only when the dealer is sure.
8. **Being first comes ahead of being subtler.** The verdict says so when the other rules leave no room, and the Rules screen gives no warning.
9. **A pattern that's only too short isn't said to break.** If a false alarm's nearest pattern is unbroken up to the latest point, the reason says how many in a row there were, and how many the rule needs. That doesn't apply to spikes and clusters.
10. **A false alarm that's one short of a rule is put down to that rule.** A selection is *one short* of an active run, climb, zigzag, hugging or straddle rule if its points are next to each other, are that pattern unbroken when taken by themselves, and number exactly one fewer than the rule needs. The first such rule on the list is the nearest, and the near miss, the logbook and the report go by it. The reason and the marks are about the selected points: they're counted if they end at the latest point, and otherwise the pattern breaks at the point after them.
11. **For any other selection, the nearest rule is a best guess,** since the page can't know what a learner meant. It goes by how much the selection overlaps the points that fit each rule. Logs and follow-ups that are already saved keep the rule that they were given.
12. **Sheets** hold the circle's own measurements. There are up to 8, each with a name under the same rules as a member's, an optional unit, a center line, an upper limit above it, and 5 to 500 measurements, one to a row. The lower limit mirrors the upper, and σ is a third of the way to a limit. A figure has an optional sign, and up to 6 digits before the decimal point and 4 after. Blank rows and surrounding spaces are skipped. Anything else is refused: the first bad row is named, nothing is saved, and the text stays.
13. **No member skips a batch, or has two calls for one.** A sheet is cut in order into batches of 25, each judged alone, and a shorter one is passed at its last point. Only the last is shorter, unless rows were added after someone had answered it. The circle's choice of sheet is saved, and so is each member's place, down to the point. A change of the active rules restarts unanswered batches from point 1. A member who has finished the sheet is told so, and is dealt made-up charts.
14. **A batch is marked by its figures exactly as typed.** No rounding ever makes, hides or moves a signal. The chart is labeled in the sheet's figures, and any shown point's can be read by mouse, finger or keys. A point on a line and a level step are marked as such, and a reason says so when one breaks the pattern. A point beyond 4σ is drawn at the edge, with its figure. No line shows through that figure, and nothing beside it looks like a minus sign. Nothing on Drill gives away an unseen point before the answer, and the page never puts a batch or its signal down to chance.
15. **A signal that's missed on a sheet returns as any other does, and no bolder,** going by the exact figures. A batch is logged with its sheet and number, counts toward habits, and brings follow-ups. What's owed takes its usual turn as a made-up chart, and the sheet then resumes. If no made-up chart can be as faint, the batch itself comes again. It's logged like any return, and leaves the member's call and place as they were.
16. **A batch's calls are hidden until the member whose turn it is has answered it.** Each sheet's table gives every member's verdict on each batch, and the point where they stopped. It outlasts the logbook, changing the rules alters no call, and a removed member leaves it.
17. **Editing a sheet's measurements, center line or limit** asks first, and then clears its calls and places. Changing its name or unit clears nothing. Removing it asks first, and if it was chosen, Drill goes back to made-up charts. Logs and what's owed stay in every case.
18. **Adding measurements changes no call, place, log or follow-up,** so it asks nothing. The rows go after the sheet's last, under the same center line and limit, and members come to them after the old ones. One who had finished goes back to the sheet at once, unless a follow-up or a waiting return is due. A made-up chart that gives way costs nothing.
19. **Either every pasted measurement is added, in order and exactly as typed, or none is.** Rows are read as for a new sheet, and numbered within the text just pasted. One is enough. A bad row is named and refused. So is text with no measurement, or with enough to take the sheet past 500, where the page says how many more would fit. The text then stays.
20. **A return is held only to its form** if the list has changed so that its batch no longer has the missed signal first, or if its rule has passed to another. It's then made up, like any other.
21. **Saving an edit never undoes a change that its form didn't show.** It's refused if the sheet's name, unit, center line, limit or measurements have changed since the form was opened, or if the sheet has been removed. The page says which, saves nothing and keeps what was typed. That comes in place of the question about clearing, and also applies if the change comes while the question is open. Calls and places that were made meanwhile aren't a change.
22. **A press that's meant to pause or go on never gives an answer.** At the last point, Auto-feed and Next point stay where they were, switched off, on a wide screen or a phone. Pass the batch has a place of its own, and takes one press, of its button or its key.
23. **Selected points that make the named pattern unbroken are never said to break it between them,** by the reason or the rings, if there are three or more next to each other. If they end at the latest point, they're counted as too few, along with any earlier points that belong to the pattern. Which rule is named still goes by rules 10 and 11.
24. **Each pin's center is in the part of the map that its member's two figures give,** however many share a spot. Exactly one in three is on the steady side of a line. Every member on the map can be found there, and nothing runs off the page.
25. **A batch that comes again has its sheet's present name and unit,** and is logged under that name. If the sheet has been removed, or no longer has that batch's figures, center line and limit, it keeps the name and unit that it had when it was missed.
26. **A short batch that someone has answered stays short,** and added rows start the next batch. So 53 rows and then 30 make batches of 25, 25, 3, 25 and 5. If nobody has answered it, the new rows fill it. The cost is that a pattern which spans two batches isn't a signal, so a few rows a week can make batches that are too short for a run.

Where they're both silent:

- A point on a line is on neither side of it, and a level step is neither up nor down. No made-up chart has either, so that nothing has to be judged by a pixel.
- Lengths count points, so a climb of 6 has 5 steps. A cluster at the start of a chart is complete as soon as enough points are beyond its line. A straddle's points may all be on one side, which is looser than Nelson's eighth rule.
- A selection is right if it holds a whole signal, and no point outside every signal. The gap in a cluster may be selected or not.
- A stop up to 2 points late is in time, and a later one is too slow, whatever is selected. A signal is *overlooked* if it's passed, stopped for later than that, or stopped for with no whole signal selected. Only a chart's first signal returns.
- Signals come in four forms, by how far their most prominent point clears the rule. An overlooked one returns one form subtler, and the faintest returns in the same form, but no bolder.
- A returning signal is the one that its chart is marked by. If other rules would get in before the subtler form, it returns as subtle as the dealer can make it, and no bolder than it was. The last resort is the very points that were missed, with a new ending.
- A return is dropped only once the chart that it would have had is answered, so switching a rule off and on again costs nothing. It leaves that chart to the next return that's waiting. One that has passed to another rule and is then cut short waits under its own.
- If the list has changed so that the missed points no longer have their signal first, the return is held only to its form. Where that can't come first, it's let out as far as the boldest form.
- A pattern does break if the selection has fitting points on both sides of the break. Selecting just the odd point before a pattern doesn't count as that.
- Rule 23 also keeps three such points from being said to break when more are selected. The reason is then about the longest unbroken stretch of the selection. A rise and then a fall can't both fit, so the one is still ringed where it meets the other. A selection that reaches across a break may be told of that in place of a count, and in a zigzag the break shows a point later.
- When points are counted as too few, the point just before them is ringed as not fitting, whether or not they're one short.
- A follow-up is one of the next three charts, so that you can't count on which. If the dealer can't find a rule's near miss, as with a run of 9 when a run of 6 is on, another rule's is dealt. If a stricter rule always gets in before a new signal, the chart is marked by the stricter one. That happens to a returning signal only if the list has changed since it was missed, and no form can come first.
- A habit is going wrong on more than a third of at least three charts of one kind, among your latest 30. Every pattern but a spike counts as a slow change, and overlooking spikes is named only if there's no other habit. A *steady hand* has no habit, three charts with a signal and three without, and has overlooked no more than a third of all those signals.
- On the map, a pin keeps a little way from the lines and the edges. Members whose pins would cover each other share one, which has their number and opens to list them. Someone for whom it's too early to tell has no pin.
- On the drill, letters are shortcuts even while the list of names has the focus, so there they don't choose a member.
- Rule 21 goes for the other forms too. A rename is refused if another tab has renamed or removed that member, and a rule's edit if another tab has changed or removed that rule.
- Changing the active rules or the member, or reloading, deals a new made-up chart at no cost. The list holds up to 12 rules, and one always stays on. A preset replaces the whole list, so it asks first if that would remove a rule that no preset has.

And for sheets:

- Rows are numbered as they were pasted, blank ones included. “5.” is a figure, and leading and trailing zeros count toward its digits. A unit may be any length.
- A figure is shown with the decimals that were typed for it. The lines' labels go by the center line and the limit alone, and one that never ends is marked “≈” and given a fifth decimal. A phone labels just the center line and the limits.
- A point on a line has a diamond, a level step has “=”, and a step that's too small to see has an arrow. A point within 0.1σ of a line is drawn 0.1σ from it, on its own side. That's only in the drawing. A figure beyond 4σ is on a solid tag, turned on end.
- Retyping a figure as the same number, such as 25.1 as 25.10, clears nothing, though it does put another tab's form out of date. A sheet that was changed and then changed back can be saved. The logbook keeps the name that a sheet had when the batch was answered.
- A batch that comes again looks like any batch until it's answered, and the verdict and the logbook then say that it was a return. Like other returns, it starts again after a reload. If it's missed again, it comes again. Its name and unit follow its sheet's even while it's on the screen, until it's answered. A sheet still has a batch's figures if they're anywhere on it, in a row.
- What's owed goes ahead of a batch that's partway through, which then resumes at its point. Switching a rule off and on again still restarts that batch. Habits shape only the made-up charts.
- Someone who is partway through a short batch that's filled keeps their point. A batch that was left short stays so through a change of name, unit, rules or members. An edit that clears the calls cuts the sheet into 25s again.
- A verdict that's on the screen when rows are added stays until Next chart. Rows for a sheet that another tab has removed are refused.
- A hidden row doesn't show who has answered. For a pass, the table gives the batch's last point. A table of more than 25 batches is in pages.

## What's proved

These hold for all readings, and for every list of rules that can be made. They're about the code in rules/, and not the screens that use it. They rest on the plain definitions in [meaning.stet](site/src/rules/meaning.stet) and on the claims of Stet's own libraries, and assume that memory doesn't run out. Dealing, marking and working out a follow-up are also proved never to crash. Other code is proved right whenever it gives an answer.

The *dealer* is the code that makes up charts. It draws them at random and checks each on every deal, and a chart that fails is drawn again. It's *sure* of a sort of chart once it has found one in a trial run that's always the same. The page promises a near miss, or a subtler form, only when the dealer is sure.

- **Finding signals.** The code finds a signal exactly when the definitions say that there is one.
- **Exact figures.** A batch's points are above, on or below each line, and each other, exactly when its saved figures are. So what's said here of signals and marking holds for batches too.
- **Marking.** A pass is right, and a stop is a false alarm, exactly when no rule was met in the points shown. A selection is right exactly when it holds a whole signal and no point outside every signal. Points that haven't been shown never change the mark.
- **The nearest rule.** A false alarm whose selection is one short of an active rule is put down to the first such rule on the list. The selected points are then just the ones that fit. They're counted as too few if they end at the latest point, and otherwise the pattern breaks at the next point and nowhere else. Points that haven't been shown never change the nearest rule. Which rule is named for any other selection is only tested.
- **Unbroken selections.** If a selection is three or more points next to each other, and is the named rule's pattern by itself, none after the first is counted as breaking it. If it ends at the latest point, it's counted as too few, from the earliest point that belongs to the pattern. A selection that has other points as well is only tested.
- **Answering.** What's marked is the points that were selected, on the chart that was dealt, and only once. A stop with a selection is always taken, and so is a pass after the last point.
- **Lateness** is counted from a moment that had a signal, and no earlier moment had one. A signal is overlooked exactly when it's passed, or the stop is over 2 points late or has no whole signal selected.
- **Made-up charts** never have a point on a line or a level step. One with a planted signal does meet that rule. That the dealer manages to plant a new signal, and doesn't fall back on ordinary scatter, is only tested.
- **Near misses** meet no active rule, so stopping on one is always a false alarm. When one is due and the dealer is sure, a near miss of some active rule is dealt. That the dealer is sure, and that it's of the rule that was wanted, are only tested.
- **Follow-ups.** Every overlooked signal calls for its own return, and every false alarm for a near miss of its nearest rule. The follow-up is due on one of the member's next three charts, whatever happens between. It's for its own rule, or else the first active one of its kind, and a return keeps its form. Only a return with no rule of its kind on is dropped, and a near miss never is.
- **Waiting returns.** After a false alarm, every active kind of rule that was owed a return still is. At most one of a kind waits, just as it was owed, and they keep their places while follow-ups are due. The first in line gets the next chart that has no follow-up, if a rule of its kind is on. How the line moves up after that is only tested.
- **A missed signal's return.** If the list hasn't changed, the missed rule is the first signal on the chart that's dealt for it. It never stands out more than it did, at its peak or on average, and its peak is lower whenever the dealer is sure of a subtler form. How often the dealer is sure is only tested: it is for every rule of every preset, and on random lists fewer than 1 return in 50 keeps its peak. A return that has passed to another rule comes first, in its form, whenever the dealer is sure that it can. What's dealt otherwise is only tested.
- **A sheet's missed signal** has the same promises, by its exact figures, whether it returns on a made-up chart or on the batch itself. That the batch comes again only when no made-up chart could do is only tested, on Starter. On a tighter list, the dealer may fail to find one that exists.
- **A return's name.** Until it's answered, a batch takes its sheet's name and unit if that sheet is there, with the same center line and limit, and the batch's figures in a row. Otherwise it stays as it was dealt. Its points never change.
- **Batches.** A sheet's batches take in all of its measurements, in order, and each has 1 to 25. A new sheet is cut in 25s, and so is one whose calls an edit has cleared. Only that edit or added rows change the cut.
- **Calls and places.** A member with no follow-up or return due is dealt the first batch that they have no call for, at their saved point, until there's none left. A call is added only for an answer to that very batch, so nobody skips one or has two. A batch that comes again changes no call or place. A place moves only forward within its batch, until the active rules change or the sheet's figures are edited. A change of rules alters no call. A member is given a batch's calls only once they've answered it.
- **Sheets.** There are at most 8. An edit is saved exactly when the sheet is still what its form was opened on, and no other sheet has its name. Otherwise nothing changes. It clears the sheet's calls and places exactly when the form's measurements, center line or limit differ from the sheet's. Editing or removing a sheet changes no other. Removing the chosen one goes back to made-up charts.
- **Adding measurements.** Pasted text gives one figure for each row that isn't blank, in order, or is refused because one isn't a figure. If the sheet is still there, and there's at least one figure and room for them all, they all go on its end. Otherwise nothing changes. No call, point, answered batch or other sheet changes. A member who had finished is placed at the first new measurement, and anyone else stays on the same one. The last batch is filled unless someone has answered it, and the rest are cut in 25s.
- **The log.** A finished chart goes in its member's log, with its verdict, the rule that was met or nearest, and any sheet's name and batch number. No other member changes. The log drops only its oldest chart, once it has 30.
- **Members.** Adding, renaming or removing one changes no other member. A rename is saved only if the member still has the name that its form was opened on. A new name leaves the log and all that's owed as they were. Removing a member takes away their calls, and nobody else's.
- **Habits.** The counts of false alarms, overlooked slow changes and overlooked spikes match the log. A member is said to have a habit exactly when the rule above says so, and never on fewer than two such mistakes. Nobody is called steady who overlooks more than a third of their signals, or stops on more than a third of their other charts. A stop in time with extra points selected doesn't count against them.
- **The map.** Each member who is put on it has a pin, which is past a line exactly when more than a third of at least three such charts went wrong. Any two pins are at least 11% of the map apart, across or up. That they're drawn there is only tested.
- **The list** always has an active rule, has at most 12, and never has the same rule twice. Switching, adding, editing and removing change just the rule that's named. They're refused only where they would break one of those three, or for an edit of a rule that has gone.

Saved data is checked against the claims on the list, the sheets and the circle when it's read, and is set aside if it breaks one. The page then says so, and the next save keeps the old text under `circle.unread`.

## What's only tested

- **The measures.** The claims take from the code how far a signal stands out at its peak and on average, where each form ends, and what falls just short. Tests have examples worked by hand, for how far each of the seven kinds stands out and for the forms and near misses of a run.
- **Reading a sheet:** which text is a figure, that its value is exactly what was typed, which row is named, and that Edit gives back the figures that were saved. Whole batches from coarse gauges are also marked against a plain model.
- **The page's wiring.** Tests show that the page:
  - deals for the active rules and the member whose turn it is, and deals again when either changes
  - logs each chart once, saves a place at each point, and varies which of the three charts has a follow-up
  - hides a batch's calls from the member whose turn it is, until they've answered it
  - checks an edit against what its form was opened on, says why it's refused, and asks nothing first
  - shows and logs a return under the name that rule 25 gives
  - adds just what was pasted, and then goes back to the sheet
  - keeps logs and what's owed when a sheet is added to, cleared or removed
  - asks before a sheet is cleared or removed, and before a preset removes the circle's own rules
  - promises a subtler form, or says that a return is still to come, at the right times.
- **The coach's mix** of new signals, near misses and scatter for each habit.
- **Everything on the screen:** the drawings, the wording, the report's other figures, picking and reading points by mouse, finger and keys, that Pass the batch takes no other button's place, that a batch's unseen points don't show, saving, and two tabs at once. Tests check where a figure beyond 4σ is, and that it reads plainly was checked by eye. Page tests play whole charts against a careful learner that's written apart from the rules. The odds of a chance signal are estimates from 1,000 simulated charts.

## The code

| In site/src | |
|-|-|
| rules/ | Plain types and functions, with the claims. Start at meaning.stet, marking.stet and coach.stet, and for sheets at figure.stet and sheet.stet. agreement.stet has only lemmas |
| words/ | The sentences that the page says about rules, verdicts, habits and sheets |
| state/ | The page's vars, and what's saved |
| views/ | The screens, each with its styles and tests |

It uses Stet's look, icons, avatar, tabs, dialog, toasts, tooltips, the popover from menus, shortcuts, list_keys and extra/data_table. It leaves out extra/sortable, since the order of the rules only breaks ties, and its `dragging`, since that makes a finger rest before it moves and a sweep across points should start at once. A point's figure is in a line under the chart and not in a tooltip, since a tooltip is for a pointer that rests or the keyboard's focus, and a finger has to read it too. Stet has no part for charts, so those are plain SVG.
