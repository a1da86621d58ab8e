# Signal or Ordinary Scatter

A control chart drill for a factory's quality circle. Measurements arrive one at a time, and you decide whether to carry on or stop the line. It learns whether you chase noise or overlook slow changes, and deals your next charts to suit.

- **Drill.** Press Next point, or turn on Auto-feed. As soon as a listed rule is met, press Stop the line and select the points that justify it, by clicking, dragging or the arrow keys. If none is met in 25 points, pass the batch. The chart then shows what happened.
- **Rules.** Switch, edit, add and remove rules of seven kinds, or take the Western Electric or Nelson set. Each says how often ordinary scatter meets it by chance.
- **Report** names your habit, with results by rule and a logbook. **Circle** lets several people take turns, and puts them on one map.

It has no server, and keeps everything in the browser. It's written in Stet, whose pages are experimental, and has been tried only in Chromium.

    stet run --watch    # serves it locally
    stet test           # runs the tests
    stet prove          # proves the claims
    stet release        # writes the site to site/dist

## The rules that it keeps

From the brief:

1. Marking uses only the points shown so far and the active rules. A signal that comes by chance counts like any other.
2. A near miss never satisfies any active rule, anywhere on its chart.
3. Lateness is counted in whole points from the first moment that any signal was complete, whichever signal you select.
4. A missed signal returns in a subtler form, and a false alarm brings a sequence that falls just short.

Where the brief is silent:

- A point on a line is on neither side of it, and a level step is neither up nor down. The dealer steers clear of both, so that nothing has to be judged by a pixel.
- Lengths count points, so a climb of 6 has 5 steps. A cluster at the start of a chart is complete as soon as enough points are beyond its line. A straddle's points may all be on one side, which is looser than Nelson's eighth rule.
- A selection is right if it holds a whole signal, and no point outside every signal. The gap in a cluster may be selected or not.
- A stop up to 2 points late is in time. A signal is *overlooked* if it's passed, stopped for later than that, or stopped for with no whole signal selected. Only a chart's first signal returns.
- Signals come in four forms, by how far their most prominent point clears the rule. An overlooked one returns one form subtler, and the faintest returns as it was.
- A follow-up is one of the next three charts, so that you can't count on which. It's dealt once, and is passed over if its rule has been edited or switched off. If the list makes a rule's near miss impossible, as a run of 6 does for a run of 9, another rule's is dealt. If a stricter rule always gets in before a planted signal, the chart is marked by the stricter one.
- A habit is going wrong on more than a third of at least three charts of one kind, among your latest 30. Every pattern but a spike counts as a slow change.
- Changing the active rules or the member, or reloading, deals a new chart at no cost. The list holds up to 12 rules, and one always stays on.

## What's proved

These hold for all readings, and for every list of rules that can be made.

- **Finding signals.** The code finds a signal exactly when the plain definitions in [meaning.stet](site/src/rules/meaning.stet) say that there is one.
- **Marking.** A pass is marked as clear, and a stop as a false alarm, exactly when no rule was met in the points shown. Two charts that have shown the same points give the same mark for the same answer. Whether the selected points justify a stop is only tested.
- **Lateness** leads back to a moment that had a signal, and no earlier moment had one.
- **Near misses.** A chart that's dealt as a near miss meets none of the rules that it was dealt for, and stopping on it is always a false alarm. A chart with a planted signal does meet that rule. Both are checked on every deal, and a chart that fails is drawn again, with ordinary scatter as the last resort. That the dealer succeeds is only tested.
- **Follow-ups.** An overlooked signal calls for the same rule in the next form, which must stand out less unless it was already the faintest. A false alarm calls for a near miss of the rule that it resembled. Each follow-up gets one of the next three places, moves up with every chart, and is planned when it's due if its rule is still active. The measure of standing out is the code's own. Deciding which marks count as overlooking, and which rule a false alarm resembled, are only tested.
- **Habits.** Nobody is said to chase noise, or to overlook signals, on fewer than two such mistakes.
- **The list** always has an active rule, and never has the same rule twice.

## What's only tested

Everything on the screen: the drawings, the wording, the report's figures, picking by mouse, finger and keys, saving, two tabs at once, and dealing a new chart when the rules change. Page tests play whole charts against a careful learner that's written apart from the rules. The odds of a chance signal are estimates from 1,000 simulated charts.

## The code

| In site/src | |
|-|-|
| rules/ | Plain types and functions, with the claims. Start at meaning.stet, marking.stet and coach.stet |
| words/ | The sentences that the page says about rules, verdicts and habits |
| state/ | The page's vars, and what's saved |
| views/ | The screens, each with its styles and tests |

It uses Stet's look, icons, avatar, tabs, dialog, toasts, tooltips, shortcuts, list_keys and extra/data_table. It leaves out extra/sortable, since the order of the rules only breaks ties, and its `dragging`, since that makes a finger rest before it moves and a sweep across points should start at once. Stet has no part for charts, so those are plain SVG.
