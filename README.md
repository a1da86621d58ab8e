# Signal or Ordinary Scatter

This page is a drill for a factory's quality circle, whose members have to know when a control chart calls for stopping the line. Measurements arrive one at a time, and you decide whether to carry on or stop. The page learns whether you chase noise or overlook slow changes, and deals your next charts to suit.

It has no server, and keeps everything in your browser. It's written in Stet, whose pages are experimental, and has been tried only in Chromium.

## Start it

You need Stet, and node 22.15 or later. Run this in the project's folder, and open http://127.0.0.1:8080.

    stet run --watch

## How to drill

Press **Next point**, or turn on **Auto-feed**. As soon as the points meet one of the rules beside the chart, press **Stop the line**. Select the points that justify the stop, by clicking, dragging or the arrow keys, and press **Check my call**. If no rule is met by the last point, press **Pass the batch**. The page then gives its verdict, and marks on the chart what happened.

The page makes up its charts, unless you give it your own measurements. This example does that, so you'll see just what's shown here. It starts from a new page.

1. Open **Sheets**, and press **Add a sheet**. Type the name `Bore`, the unit `mm`, the center line `50` and the upper limit `56`. Paste in these measurements, and press **Save**.

   ```
   49
   53
   52
   51
   49
   48
   47
   46.5
   51
   ```

2. Open **Drill**, and choose Bore beside **Drill on**.
3. Press **Next point** seven times, which brings you to point 8.
4. Press **Stop the line**, select points 2 to 7, and press **Check my call**.

The page says:

> **Caught, 1 point late**
>
> Steady fall: points 2 to 7 fell at every step. The signal was complete at point 7. You stopped at point 8, 1 point late.

There are four other screens.

- **Rules** lets you switch, edit, add and remove rules, and says how often ordinary scatter meets each one by chance.
- **Sheets** keeps the circle's own measurements, and compares everyone's answers on them. Press Add measurements to paste in each week's rows.
- **Report** names your habit, and has your results by rule and a logbook of your latest 30 charts.
- **Circle** lets several members take turns, and puts them all on one map.

## The rules that it keeps

### Charts and signals

A chart has up to 25 points, a center line, and a limit on each side of it. **σ** (sigma) is a third of the way from the center line to a limit, and there's a line at each σ. On a made-up chart, it's one standard deviation of ordinary scatter. The **dealer** is the code that makes those charts up.

A **signal** is a set of points that meets an **active** rule, which is one that's switched on. There are seven kinds of rule, and the circle chooses their numbers.

| Kind | An example |
|-|-|
| Spike | 1 point is beyond 3σ. |
| Run | 8 in a row are on one side of the center line. |
| Climb | 6 in a row are all rising, or all falling. |
| Cluster | 2 of 3 in a row are beyond 2σ, on the same side. |
| Zigzag | 14 in a row go up and down in turn. |
| Hugging | 15 in a row are within 1σ. |
| Straddle | 8 in a row are beyond 1σ, on either side. |

- The list of rules holds up to 12, and one always stays on. It begins as the Starter preset, which has the first four above switched on. The other presets are Western Electric and Nelson. A preset replaces the whole list, so it asks first if that would remove a rule that no preset has.
- Lengths count points, so a climb of 6 has 5 steps. A cluster at the start of a chart is complete as soon as enough points are beyond its line. A straddle's points may all be on one side, which is looser than Nelson's eighth rule.
- A point on a line is on neither side of it, and a level step is neither up nor down. No made-up chart has either, so nothing has to be judged by a pixel.
- Changing the active rules or the member, or reloading, deals a new made-up chart at no cost.

### Answering and marking

- Marking uses only the points shown so far and the active rules. A signal that comes by chance counts like any other. If a stricter rule always gets in before the signal that the dealer planted, the chart is marked by the stricter one.
- Lateness is counted in whole points from the first moment that any signal was complete, whichever signal you select. A stop up to 2 points late is in time. A later one is too slow, whatever is selected.
- A selection is right if it holds a whole signal, and no point outside every signal. The gap in a cluster may be selected or not.
- A signal is **overlooked** if you pass it, stop too slowly, or stop with no whole signal selected. A stop before any rule is met is a **false alarm**.
- A press that's meant to pause or go on never gives an answer. At the last point, Auto-feed and Next point stay where they were, switched off, on a wide screen or a phone. Pass the batch has a place of its own, and takes one press of its button or its key.
- On Drill, letters are shortcuts even while the list of names has the focus, so there they don't choose a member.

### The reason for a false alarm

A false alarm is put down to its **nearest** rule, which the logbook and the report go by too. Whatever is already saved keeps the rule that it was given.

A selection is **one short** of a run, climb, zigzag, hugging or straddle rule if its points are next to each other, are that pattern unbroken by themselves, and number exactly one fewer than the rule needs. The first such active rule on the list is the nearest. For any other selection, the page can't know what you meant, so it guesses by how much the selection overlaps the points that fit each rule.

The reason and the rings on the chart then show what that rule lacked. For a spike or a cluster, they show which points weren't beyond its line. For the other kinds, they go as follows.

- A pattern that's unbroken up to the latest point is only too short, and isn't said to break. The reason says how many in a row there were, and how many the rule needs. The point just before them is ringed as not fitting.
- A pattern does break if the selection has fitting points on both sides of the break. Selecting just the odd point before a pattern doesn't count as that.
- Three or more selected points that are next to each other, and make the pattern unbroken, are never said to break it between them. If they end at the latest point, they're counted as too few, along with any earlier points that belong to the pattern. If they're one short and end sooner, they're just the points that fit, and the pattern breaks at the next.
- Nor are three such points said to break when more are selected. The reason is then about the longest unbroken part of the selection, if it would otherwise break them. A rise and then a fall can't both fit, so one is still ringed where it meets the other. A selection that reaches across a break may be told of that in place of a count, and a zigzag's break shows a point later.

### Follow-ups

A **follow-up** is a chart that a mistake brings to the member who made it. It's one of their next three charts, so they can't count on which. An overlooked signal brings a **return**, which is another signal of the same rule. Only a chart's first signal returns. A false alarm brings a **near miss**, which falls just short of the nearest rule.

A signal's **form** says how plain it is to see. The forms are bold, clear, subtle and faint, and go by the signal's **peak**, which is how far its most prominent point clears the rule. Its **average** is the same measure over all its points, or its steps for a climb or a zigzag, and leaves out a cluster's gaps.

The dealer draws charts at random, and draws again if one fails its checks. It's **sure** of a sort of chart once it has found one in a trial run that's always the same. The page promises a near miss, or a subtler form, only when the dealer is sure.

- A near miss never satisfies any active rule, anywhere on its chart. If the dealer can't find one for its rule, as with a run of 9 when a run of 6 is on, it deals another rule's.
- A signal returns one form subtler, and a faint one returns faint. While the list is unchanged, no return stands out more than what was missed, at its peak or on average. "A subtler form" promises a lower peak, and an average that's no higher.
- A return is the first signal on its chart, and that comes ahead of being subtler. If other rules would get in before the subtler form, it's as subtle as the dealer can make it. The last resort is the very points that were missed, with a new ending. The verdict says when the other rules leave no room, and the Rules screen gives no warning.
- A return that's cut short by a false alarm waits, and the verdict says that it's still to come, with no number of charts. The false alarm is marked, logged and followed up like any other. A waiting return takes the member's next chart that has no follow-up due, in the form that it was owed, so it never delays one.
- Waiting returns are saved, and go in the order that they began waiting. One that's cut short again goes to the back. At most one waits for each kind of rule, and the one that's already waiting stays.
- What's owed outlasts a change to the list. If its rule isn't active when its turn comes, it passes to the first active rule of the same kind. A return that has passed to another rule, and is then cut short, waits under its own.
- A return is held only to its form if it has passed to another rule, or if the list has changed so that what was missed no longer has that signal first. It's then always made up. Where it can't be the first signal in that form, it's made as much bolder as that takes, up to the boldest form. Only if no form can come first is its chart marked by a stricter rule.
- If no rule of its kind is on, a near miss becomes one of some active rule. A return is dropped, and leaves its chart to the next one that's waiting. It's dropped only once that chart is answered, so switching a rule off and on again costs nothing.

### Habits and the map

- A **habit** is going wrong on more than a third of at least three charts of one kind, among your latest 30. The habits are chasing noise, overlooking slow changes and overlooking spikes. Every pattern but a spike is a slow change, and overlooking spikes is named only if there's no other habit. Habits shape only the made-up charts.
- A **steady hand** has no habit, has had three charts with a signal and three without, and has overlooked no more than a third of all those signals.
- The map places each member by their false alarms and their overlooked slow changes. Each pin's center is in the part of the map that those two figures give, and exactly one in three is on the steady side of a line. A pin keeps a little way from the lines and the edges.
- Members whose pins would cover each other share one, which has their number and opens to list them. So everyone on the map can be found there, and nothing runs off the page. Someone for whom it's too early to tell has no pin.

### Sheets

A **sheet** holds the circle's own measurements, and a **figure** is a number as it's typed there. A sheet is cut into **batches**, and each batch is one chart. A member's **call** is their answer to a batch, and their **place** is the batch and the point that they've reached.

**Typing one in**

- There are up to 8 sheets. Each has a name, an optional unit of any length, a center line, an upper limit above it, and 5 to 500 measurements, one to a row. The lower limit mirrors the upper. Like a member's name, a sheet's has 1 to 24 characters, and can't repeat another's.
- A figure has an optional sign, and up to 6 digits before the decimal point and 4 after, counting leading and trailing zeros. "5." is a figure.
- Blank rows and surrounding spaces are skipped. Anything else is refused, so that nothing is saved and the text stays. The first bad row is named, by its number in the text just pasted, blank rows included.

**Batches, calls and places**

- A sheet is cut in order into batches of 25, and the last may be shorter. Each is judged alone, so a pattern that spans two isn't a signal. A short one is passed at its last point.
- Added rows fill a short batch that nobody has answered, and anyone who is partway through it keeps their point. Once someone has answered it, it stays short, and added rows start the next batch. So 53 rows and then 30 can make batches of 25, 25, 3, 25 and 5. It stays short through a change of name, unit, rules or members.
- No member skips a batch, or has two calls for one. The circle's choice of sheet is saved, and so is each member's place. A member who has finished the sheet is told so, and is dealt made-up charts.
- A change of the active rules restarts unanswered batches from point 1, even if it's changed back. It alters no call.
- A sheet's table gives every member's verdict on each batch, and the point where they stopped, which for a pass is the last. A batch's row is hidden until the member whose turn it is has answered it, and doesn't show who else has. The table outlasts the logbook, and is in pages if it has more than 25 batches. A removed member leaves it.

**Marking and drawing a batch**

- A batch is marked by its figures exactly as typed, so no rounding ever makes, hides or moves a signal. Nothing on Drill gives away an unseen point before the answer, and the page never puts a batch or its signal down to chance.
- Any shown point's figure can be read by mouse, finger or keys, with the decimals that were typed for it. The lines are labeled in the sheet's figures, going by the center line and the limit alone. A label that would never end is marked "≈" and given a fifth decimal. A phone labels just the center line and the limits.
- A point on a line has a diamond and a level step has "=", and a reason says so when one of them breaks the pattern. A step that's too small to see has an arrow. A point within 0.1σ of a line is drawn 0.1σ from it, on its own side.
- A point beyond 4σ is drawn at the edge, with its figure on a solid tag that's turned on end. No line shows through the tag, and nothing beside it looks like a minus sign.

**Follow-ups from a batch**

- A batch counts toward habits and brings follow-ups, as any chart does. It's logged with its number, under the name that its sheet had when it was answered.
- What's owed takes its usual turn as a made-up chart, even ahead of a batch that's partway through. The sheet then resumes where it was.
- A return is no bolder than the batch's signal, going by the exact figures. If no made-up chart can be as faint, the batch itself comes again, and does so each time that it's missed. That leaves the member's call and place as they were.
- A batch that comes again looks like any batch until it's answered, and the verdict and the logbook then say that it was a return. Like other returns, it starts again after a reload.
- Until it's answered, it has its sheet's present name and unit, even while it's on the screen. If the sheet has been removed, it keeps the name and unit that it had when it was missed. The same goes if the sheet's center line or limit has changed, or if the batch's figures are no longer anywhere on it in a row.

**Changing a sheet**

- Adding measurements asks nothing, since it changes no call, place, log or follow-up. The rows go after the sheet's last, under the same center line and limit, and members come to them after the old ones.
- Either every pasted measurement is added, in order and exactly as typed, or none is. They're read as for a new sheet, and one is enough. The page also refuses text with no measurement, and rows for a sheet that another tab has removed. If the rows would take the sheet past 500, it refuses them and says how many more would fit.
- A member who had finished goes back to the sheet as soon as rows are added, unless a follow-up or a waiting return is due. A made-up chart that gives way costs nothing, and a verdict that's on the screen stays until Next chart.
- Editing the measurements, the center line or the limit asks first. It then clears the sheet's calls and places, and cuts it into 25s again. Changing the name or the unit clears nothing, and nor does retyping a figure as the same number, such as 25.1 as 25.10.
- Removing a sheet asks first, and if it was chosen, Drill goes back to made-up charts. Logs and what's owed outlast any edit or removal.

### Several tabs, and saved data

- Saving an edit never undoes a change that its dialog didn't show. It's refused if the sheet has been removed since the dialog was opened, or if its name, unit, center line, limit or measurements have changed. The page says which, saves nothing and keeps what was typed. That comes in place of the question about clearing, and also applies if the change comes while the question is open.
- Retyping 25.1 as 25.10 counts as such a change. Calls and places that were made meanwhile don't, and nor does a change that has been changed back.
- In the same way, a rename is refused if another tab has renamed or removed that member. A rule's edit is refused if another tab has changed or removed that rule.
- Saved data is checked as it's read, and is set aside if it breaks a claim on the list, the sheets or the circle. The page then says so, and the next save keeps the old text under `circle.unread`.

## Known limits

- "You selected another signal" can name a point that wasn't selected, and the best guess at a false alarm can be about none that were.
- Nothing warns that a batch is too short for a listed rule, as it may be if a few rows are added each week.
- A wrong paste can only be mended by Edit, which clears the calls. A corrected typo can still come back as a return.
- Selecting every point can earn "Steady hand", and the map leaves out spikes.
- Changing the rules and back lets someone start an unanswered batch over.
- A click outside a dialog drops what was typed in it, and this browser has the only copy of a sheet.
- On a phone, points are narrow to tap, and Pass the batch may need a scroll.

## What's proved

A **claim** is a statement in the code that Stet proves for every input. These hold for all readings, and for every list of rules that can be made. They're about the code in rules/, and not the screens that use it. They rest on the plain definitions in [meaning.stet](site/src/rules/meaning.stet) and on the claims of Stet's own libraries, and assume that memory doesn't run out. Dealing, marking and working out a follow-up are also proved never to crash. Other code is proved right whenever it gives an answer.

- **Signals.** The code finds a signal exactly when the definitions say that there is one. A batch's points are above, on or below each line, and each other, exactly when its saved figures are, so all of this holds for batches too.
- **Marking.** A pass is right, and a stop is a false alarm, exactly when no rule was met in the points shown. Lateness, a right selection and an overlooked signal are just as they're defined above. Points that haven't been shown never change the mark or the nearest rule.
- **Answering.** What's marked is the points that were selected, on the points that were dealt, and only once. A stop with a selection is always taken, and so is a pass after the last point.
- **A selection that's one short** is put down to the first such rule, and its points are just the ones that fit. They're counted as too few if they end at the latest point, and otherwise the pattern breaks at the next point and nowhere else. Which rule is named for any other selection is only tested.
- **An unbroken selection** of three or more points is never counted as breaking after its first point. If it ends at the latest point, it's counted from the earliest point that belongs to the pattern. A selection that has other points as well is only tested.
- **Made-up charts** never have a point on a line or a level step. One with a planted signal does meet that rule. That the dealer manages to plant a new signal, and doesn't fall back on ordinary scatter, is only tested.
- **Near misses** meet no active rule, so stopping on one is always a false alarm. When one is due and the dealer is sure, a near miss of some active rule is dealt. That the dealer is sure, and that it's of the rule that was wanted, are only tested.
- **Follow-ups.** Every overlooked signal calls for its own return, and every false alarm for a near miss of its nearest rule. That's due on one of the member's next three charts, whatever happens between. It's for its own rule, or else the first active one of its kind, and a return keeps its form. Only a return with no rule of its kind on is dropped.
- **Waiting returns.** After a false alarm, every active kind of rule that was owed a return still is. At most one of a kind waits, just as it was owed, and they keep their places while follow-ups are due. The first in line gets the next chart that has no follow-up, if a rule of its kind is on. How the line moves up after that is only tested.
- **Returns.** If the list hasn't changed, the missed rule is the first signal on its return's chart. It never stands out more than it did, at its peak or on average, and its peak is lower whenever the dealer is sure of a subtler form. That holds for a sheet's signal too, by its exact figures. A return that has passed to another rule comes first, in its form, whenever the dealer is sure that it can. What's dealt otherwise is only tested, and so is a return that was saved by the page's first version.
- **A return's name.** An unanswered batch is given its sheet's name and unit exactly when that sheet is there, with the same center line and limit, and the batch's figures in a row. It keeps the name that it's answered under, and its points never change.
- **Saved follow-ups.** Each shape in which a follow-up has been saved can be read, and is written back as it was. That it's read as the right return is only tested.
- **Batches.** A sheet's batches take in all of its measurements, in order, and each has 1 to 25. A new sheet is cut in 25s, and so is one whose calls an edit has cleared. Only that edit or added rows change the cut.
- **Calls and places.** A member with no follow-up or return due is dealt the first batch that they have no call for, at their saved point. A call is added only for an answer to that very batch, so nobody skips one or has two, and a batch that comes again changes no call or place. A place moves only forward within its batch, until the active rules change or the sheet's figures are edited. A change of rules alters no call. A member is given a batch's calls only once they've answered it.
- **Sheets.** There are at most 8. An edit is saved exactly when the sheet is still what its dialog was opened on, and no other sheet has its name. It clears the calls and places exactly when the measurements, center line or limit differ. A refused edit changes nothing, and editing or removing a sheet changes no other. Removing the chosen one goes back to made-up charts.
- **Adding measurements.** Pasted text gives one figure for each row that isn't blank, in order, or is refused because one isn't a figure. They all go on the sheet's end if it's still there, and there's at least one and room for them all. Otherwise nothing changes. No call, point, answered batch or other sheet changes. A member who had finished is placed at the first new measurement, and anyone else stays on the same one. The last batch is filled unless someone has answered it, and the rest are cut in 25s.
- **The logbook.** A finished chart goes in its member's log, with its verdict, the rule that was met or nearest, and any sheet's name and batch number. No other member changes. The log drops only its oldest chart, once it has 30.
- **Members.** Adding, renaming or removing one changes no other member. A rename is saved only if the member still has the name that its dialog was opened on, and it leaves their log and all that's owed as they were. Removing a member takes away their calls, and nobody else's.
- **Habits.** The counts of false alarms, overlooked slow changes and overlooked spikes match the log. A member is said to have a habit exactly when the rule above says so, and never on fewer than two mistakes. Nobody is called steady who overlooks more than a third of their signals, or stops on more than a third of their other charts.
- **The map.** Each member who is put on it has a pin, which is past a line exactly when more than a third of at least three such charts went wrong. Any two pins are at least 11% of the map apart, across or up. That they're drawn there is only tested.
- **The list** always has an active rule, has at most 12, and never has the same rule twice. Switching, adding, editing and removing change just the rule that's named. They're refused only where they would break one of those three, or for an edit of a rule that has gone.

## What's only tested

- **The measures.** The claims take from the code how a peak and an average are worked out, where each form ends, and what falls just short. Tests have examples worked by hand, for how far each of the seven kinds stands out, and for the forms and near misses of a run.
- **How well the dealer does.** It's sure of a subtler form for every rule of every preset, and on random lists fewer than 1 return in 50 keeps its peak. On Starter, a batch comes again only when no made-up chart could do. On a tighter list, the dealer may fail to find one that exists. The mix of new signals, near misses and scatter for each habit is tested too.
- **Reading a sheet.** Tests cover which text is a figure, that its value is exactly what was typed, which row is named, and that Edit gives back the figures that were saved. Whole batches from coarse gauges are also marked against a plain model.
- **The page's wiring.** Tests show that the page:
  - deals for the active rules and the member whose turn it is, and deals again when either changes
  - logs each chart once, saves a place at each point, and varies which of the three charts has a follow-up
  - hides a batch's calls from the member whose turn it is, until they've answered it
  - checks an edit against what its dialog was opened on, says why it's refused, and asks nothing first
  - shows and logs a batch that comes again under the right name
  - adds just what was pasted, and then goes back to the sheet
  - keeps logs and what's owed when a sheet is added to, cleared or removed
  - asks before a sheet is cleared or removed, and before a preset removes the circle's own rules
  - promises a subtler form, or says that a return is still to come, at the right times.
- **Everything on the screen.** Tests cover the drawings, the wording, the report's other figures, selecting and reading points by mouse, finger and keys, saving, and two tabs at once. They show that Pass the batch takes no other button's place, and that a batch's unseen points don't show. They check where a figure beyond 4σ is, and that it reads plainly was checked by eye. They play whole charts against a careful learner that's written apart from the rules.
- **The odds** of a chance signal are estimates from 1,000 simulated charts.

## The code

    stet test       # runs the tests, some of them in Chromium
    stet prove      # proves the claims
    stet release    # writes the site to site/dist

[SPEC.md](SPEC.md) has the owner's brief, and the program is in site/src.

| Folder | What it has |
|-|-|
| rules/ | It has plain types and functions, with the claims. agreement.stet has only lemmas. |
| words/ | It has the sentences that the page says about rules, verdicts, habits, members and sheets. |
| state/ | It has the page's vars, and what's saved. |
| views/ | It has the screens and the dialogs, with their styles. |
| helpers/ | It has all that the tests share, including the careful learner. |

In rules/, each subject starts from a few files.

| Subject | Read these, in order |
|-|-|
| Signals and marking | meaning.stet, signals.stet, marking.stet |
| The reason for a false alarm | lookalike.stet, chain.stet, account.stet |
| Follow-ups | plan.stet, coach.stet, member.stet |
| Making up a chart | promises.stet, dealer.stet, search.stet, sketch.stet |
| Sheets | figure.stet, sheet.stet, binder.stet |

A module's tests are beside it. Those that go through several screens are at the top, in app.tests, follow_ups.tests and returns.tests.

The page uses Stet's look, icons, avatar, tabs, dialog, toasts, tooltips, the popover from menus, shortcuts, list_keys and extra/data_table. It leaves out extra/sortable, since the order of the rules only breaks ties. It also leaves out that part's `dragging`, which makes a finger rest before it moves, where a sweep across points should start at once. A point's figure is in a line under the chart and not in a tooltip, since a finger has to read it too. Stet has no part for charts, so those are plain SVG.
