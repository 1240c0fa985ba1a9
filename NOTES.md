# Notes

## Open questions for the owner
None.

## Rules that must always hold
1. A day's output is the smallest of the three stages' total working capacities, from the units that the plant had that day. A unit that's stopped twice, by jobs or breakdowns, is only counted once.
2. No shutdown is approved if output would fall below demand on any of its days, counting the breakdowns and everything that's already approved. So nothing is approved on a day that's already short, even if it costs no water, or on a day that has no demand.
3. Only a stage's own engineers plan, move, edit or cancel its shutdowns, apart from the examples that the manager can load into an empty plant.
4. Only the manager approves or declines a shutdown, enters demand, or changes the plant's units.
5. An approval is for one unit and its dates. A shutdown that's moved or shortened has to be approved again, unless it's ended early.
6. Nothing that anyone does changes the output, limiting stages or shortfall of a day that has gone by. It keeps its units and their capacities, its approved shutdowns, its breakdowns and its demand.
7. The first dates that an engineer is offered lose the least additional water of any in the job's window that don't fall below demand.
8. Each change to a shutdown or a breakdown is recorded in its history, with its dates, and a shutdown's new entry names the unit that it was then on. An approval is recorded once, even if the manager presses twice or the reply is lost. No entry is ever edited or removed.
9. A reported unit counts as down on every day from its first up to today, until its own stage's engineer closes the breakdown. Nobody else reports or changes one.
10. A unit has one open breakdown at most, and can't be removed while it has one. A closed breakdown never changes.
11. Approving the ready requests approves nothing but requests that the list showed, on the units and dates shown, and none that would have a short day if the overdue units stayed down.
12. A figure that the manager enters in the Demand table is saved, or replaced by their own later one, or they're told that it wasn't saved.
13. Disabling or demoting a manager withdraws, for good, every unaccepted invitation that they were the last to send, unless it was sent before senders were recorded.

## Other rules that a user would notice

### People
- People join only by a manager's invitation. Everyone who is signed in sees the whole plan and its history, and an observer does nothing more.
- Only a manager sees email addresses, gives roles and disables people. They can demote or disable another manager, but not themselves.

### Days and output
- The plant's time is UTC+4.
- Every volume is in whole cubic meters of finished water a day. A stage with no units makes nothing.
- Days before the plant had any unit are blank, with no output or limiting stage. They add to no total and are never short. Until the first unit is added, that includes today and the days ahead. If every unit is removed later, the days from then on make nothing.
- Stages that tie for the smallest capacity are all named as limiting. The band under the chart gives their initials.
- Only approved shutdowns and breakdowns count toward output, costs and suggestions. The overview can also show what the waiting requests would do.
- Demand may be raised, a capacity lowered, a unit removed or a breakdown reported, even if the plan then falls short. Approvals stand, and Overview, Demand and Plant warn everyone of the first three runs of short days, and name the jobs and breakdowns on all of them. A day with no demand entered isn't short.
- "Lost to breakdowns" is the output with every unit working, less the output with only the breakdowns counted. "Lost to shutdowns" is whatever more the shutdowns lose. "Saved by sharing days" is how much more would be lost if each stage had its shutdowns and breakdowns on days of its own.

### Units
- Of several changes to a unit on one day, the last counts, for all of that day. Units that the first release saved have always had the capacity that it saved.
- A unit stays in its stage, and can be removed only while all of its shutdowns are canceled. It then has no lane, its canceled jobs are listed under "Removed unit", and its breakdowns name it as in "Train 2 (removed)".
- A unit can't take another's name, even in other capitals or with spaces around it, but a doubled, no-break or zero-width space makes a different name. A removed unit's name is free again.
- A new name applies to every day and to the history, even after the unit is removed. Entries that the first release saved name no unit.
- A unit's lane, the planner and the breakdown form show its whole name, on several lines if need be.
- The example plant can be loaded only while there are no units and no demand, and the manager is asked to confirm.

### Demand
- The Demand table saves entries in the order they were made, and shows a figure in gray italics until it's saved. A colleague's change to a day stops every entry that was made for it before the table showed that change, even one of the figure that the cell had.
- A paste is saved whole or not at all, and the table says how many cells it changed only once it's saved. A single figure fills all of the selected Demand cells.
- An empty cell is passed over if its day has no demand. Any other cell that isn't a whole number gets a message that nothing was saved, which names the first day at fault.
- If the server refuses an entry or can't be reached, the message names its days. It stays, on any screen, until it's dismissed or the same days are entered again.

### Shutdowns
- A shutdown takes one unit out for 1 to 90 whole days, and its window runs from its earliest start to its deadline. An engineer may ask for dates that can't be approved yet, and is warned.
- Changing only a job's title, note or window keeps its approval. Saving a declined job asks again. A canceled one stays in the list.
- Ending a job early makes today its last day.

### Costs and shadows
- A job's cost is the output without it, less the output with it, over all its days. So two jobs that shelter each other can each cost nothing, while together they cost water.
- Up to three sets of dates are suggested, and none overlap. Of those that cost the same, dates whose demand has been entered come first, and then the earliest. The cheapest come first even if they can't be approved yet, which is said wherever they're offered.
- "Better dates" are the best in what's left of a job's window. They're offered while the job can be changed, if they cost less, or if its present dates are short or have gone by.
- "The shadow saves" adds up the days on which a job costs less than it would with nothing down, including those on which its own unit is already stopped. A dearer day takes nothing off that. "Its shadow shelters" names jobs on the same unit too.
- "In the shadow of" names the jobs and breakdowns on other units that would each lower the cost by themselves. If there's none, "In the shadow of these together" names every approved job and breakdown of another stage that shares one of the cheaper days, leaving out days on which the unit is already stopped. The planner shows the list if it's the second kind or has a breakdown in it.
- "Already stopped for" names every approved job and breakdown on the job's own unit that shares one of its days.
- The overview points out at most eight jobs that should move, the soonest first. Declined and lapsed jobs whose start has gone by come after all the others, the latest start first.

### Approvals
- The manager gives a reason for declining a job or withdrawing its approval.
- Approve is stopped if the job has changed or got dearer while the manager's screen was showing it, or if that screen is out of date. The next press goes ahead, unless the screen was out of date about a rise in cost, which stops it twice.
- When two or more requests are ready, Approvals offers the manager a list of them, in the screen's order, with the additional water that they'd all lose together. It warns if they don't all fit together, counting the overdue units as down. The list doesn't change while it's open, and can't be closed while it's being sent.
- Confirming the list approves its requests in order, even one that has since gained better dates. A request is left as it is if it has changed or got dearer since the list was opened, if its start has gone by, or if it no longer meets demand or is at risk when its turn comes. Costs are compared before any is approved.
- A message then says how many were approved, and names the others as the list showed them, each with its reason. It stays until it's dismissed or the manager leaves the screen.

### Breakdowns
- A report says what happened, in up to 80 characters, and the expected last day down. It starts today and needs no approval, and its form shows which of its days would be short.
- An overrun is a breakdown that starts the day after a job's last. It's reported while the job is under way, and stands whatever later happens to the job.
- An open breakdown counts through its expected last day or today, whichever is later. That day can be set from today to 730 days ahead, and not before the first day. Saving the same day again records nothing.
- From its first day on, "Back in service" closes a breakdown, with today as its last day down. Until its first day has gone by it can be taken back, which closes it, and it then never counts.
- An action on a breakdown, or a report of an overrun, is refused if the breakdown or the job has changed since the screen showed it.
- The overview lists the open breakdowns, overdue ones first, then by first day. The Breakdowns screen has the closed ones too. An "Overdue" label stands out even in the red warning of short days.
- The day's panel says "broken down" of a unit that has both a breakdown and a shutdown.
