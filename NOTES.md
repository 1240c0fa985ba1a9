# Notes

## Open questions for the owner
None.

## Rules that must always hold
1. A day's output is the smallest of the three stages' total working capacities, from the units that the plant had that day. A unit that's stopped twice, by jobs or breakdowns, is only counted once.
2. No shutdown is approved if output would fall below demand on any of its days, counting the breakdowns and everything that's already approved. So nothing is approved on a day that's already short, even if it costs no water, or on a day that has no demand.
3. Only a stage's own engineers move, edit or cancel its shutdowns. Nobody else plans one either, apart from the examples that the manager can load into an empty plant.
4. Only the manager approves or declines a shutdown, enters demand, or changes the plant's units.
5. An approval is for one unit and its dates. A shutdown that's moved or shortened has to be approved again, unless it's ended early.
6. Nothing that anyone does changes the output, limiting stages or shortfall of a day that has gone by. It keeps its units and their capacities, its approved shutdowns, its breakdowns and its demand.
7. The first dates that an engineer is offered lose the least additional water of any in the job's window that don't fall below demand.
8. Each change to a shutdown is recorded in its history, and each new entry names the unit that the job was then on. Each change to a breakdown is recorded too, with its dates. No entry is ever edited or removed.
9. A reported unit counts as down on every day from its first up to today, until its own stage's engineer closes the breakdown. Nobody else reports or changes one.
10. A unit has one open breakdown at most, and can't be removed while it has one. A closed breakdown never changes.
11. Only the manager approves the ready requests in one go. That approves nothing but requests that the list showed, on the units and dates shown.
12. Each approval is recorded once, even if the manager presses twice or the reply is lost.
13. A figure that the manager enters in the Demand table is saved, or replaced by their own later one, or they're told that it wasn't saved.
14. Approving the ready requests never approves one that would have a short day if the overdue units stayed down.
15. Nobody joins by an invitation whose sender has since been disabled or demoted, unless it was sent before senders were recorded.

## Who may see and do what
| Person | Sees | Does |
|-|-|-|
| Visitor | The sign-in form | Nothing. People join only by the manager's invitation |
| Observer | The whole plan: units, demand, shutdowns, breakdowns and their history | Nothing |
| Engineer, of one stage | The same | Plans, moves, edits and cancels that stage's shutdowns, and ends one early. Reports and follows up that stage's breakdowns |
| Plant manager | The same, and people's email addresses | Enters units and demand, approves, declines, withdraws an approval, invites people and gives roles |

## Other rules that a user would notice
- The plant's time is UTC+4.
- Disabling or demoting a manager withdraws every unaccepted invitation that they were the last to send. Restoring them brings none back, and people who have joined stay.
- Every volume is in whole cubic meters of finished water a day, so that the stages can be compared. A stage with no units makes nothing.
- A shutdown takes one unit out for 1 to 90 whole days. Shutdowns and demand can be entered from today to 730 days ahead.
- A day's demand can be changed, but not cleared.
- The Demand table saves entries in the order they were made, and shows a figure in gray italics until it's saved. A colleague's change to a day stops every entry that was made for it before the table showed that change, even one of the figure that the cell had.
- A paste is saved whole or not at all, and the table says how many cells it changed only once it's saved. An empty cell, or one that isn't a whole number, gets a message that nothing was saved, which names the first day at fault and goes with the next entry.
- If the server refuses an entry or can't be reached, the message names its days. It stays, on any screen, until it's dismissed or the same days are entered again.
- Each job has a window, from its earliest start to its deadline, and its dates have to be inside that.
- Only approved shutdowns and breakdowns count toward output, costs and suggestions. The overview can also show what the waiting requests would do.
- A job's cost is the output without it, less the output with it, over all its days. So two jobs that shelter each other can each cost nothing, while together they cost water.
- Of dates that cost the same, those whose demand has been entered come first, and then the earliest. Later suggestions don't overlap earlier ones.
- A day with no demand entered doesn't count as below demand. The cheapest dates come first even if they can't be approved yet, which is said wherever they're offered.
- "The shadow saves" adds up the days on which a job costs less than usual, which is with nothing down. A day on which it costs more takes nothing off that. Days on which the job's own unit is already stopped count too, and "Its shadow shelters" names jobs on the same unit.
- "In the shadow of" names the jobs and breakdowns on other units that would each lower the cost by themselves. If there's none, "In the shadow of these together" names every approved job and breakdown of another stage that shares one of the cheaper days, leaving out days on which the unit is already stopped. The planner shows the list too, if it's the second kind or has a breakdown in it.
- "Already stopped for" names every approved job and breakdown on the job's own unit that shares one of its days.
- An engineer may ask for dates that can't be approved yet, and is warned.
- Changing only a job's title, note or window keeps its approval. Saving a declined job asks again.
- Once an approved shutdown's first day has gone by, it can only be ended early, which makes today its last day. If it overruns, the engineer reports that.
- The manager gives a reason for declining a job or withdrawing its approval.
- A canceled shutdown stays in the list, and can't be brought back.
- A unit stays in its stage, and can be removed only while it has no open breakdown, and no shutdowns but canceled ones. A removed unit has no lane, even for its breakdowns, and its canceled jobs are listed under "Removed unit".
- Adding a unit, removing one or changing a capacity takes effect from today, today included. Of several changes on one day, the last counts. A removed unit still counts on its earlier days.
- Units that the first release saved count as always having had the capacity that it saved.
- Days before the plant had any unit are blank, with no output or limiting stage. They add to no total and are never short, even if they have a demand. Until the first unit is added, that includes today and the days ahead. If every unit is removed later, the days from then on make nothing.
- Demand may be raised, a capacity lowered or a unit removed, even if the approved plan then falls short. Approvals stand, and Overview, Demand and Plant warn everyone of the short days.
- A unit's lane, the planner and the breakdown form show its whole name, on several lines if need be.
- A unit's new name applies to every day. The history names a unit by its latest name, even after it's removed. Entries that the first release saved name no unit.
- "Saved by sharing days" is how much more would be lost if each stage had its shutdowns and breakdowns on days of its own.
- An approval is stopped once if the job has changed or got dearer while the manager's screen was showing it, or if that screen is out of date.
- A job is *at risk* if it meets demand as counted now, but one of its days would be short if every overdue unit stayed down. A waiting request's card and page say so, and so does the planner for the chosen dates. Each names all of the overdue units, and the first day that would be short. The request's own Approve button still works, and outputs, costs, totals and suggested dates take no account of the risk.
- A waiting request is ready if its card says "Demand is met", isn't at risk and offers no "Better dates". When two or more are, Approvals offers the manager a list of them, in the screen's order, with the additional water that they'd lose together. The list doesn't change while it's open, and can't be closed while it's being sent.
- The list warns if its requests don't all fit together, counting the overdue units as down. All are still listed and counted in its total. They're approved in its order, so the earlier of two that clash goes ahead.
- Confirming the list leaves a request as it is if it has changed or got dearer since the list was opened, if its start has gone by, or if it no longer meets demand or is at risk when its turn comes. The rest go ahead, even one that has since gained better dates. Costs are compared just before any is approved, so the list's own approvals make none dearer.
- A message then says how many were approved, and names the others as the list showed them, each with its reason. Each message stays until it's dismissed or the manager leaves the screen.
- No two units have the same name, but a removed unit's name is free again.
- The overview points out at most eight jobs that should move, the soonest first. Declined and lapsed jobs whose start has gone by come after all the others, the latest start first.
- The example can be loaded only while there are no units and no demand. It stays for good, so the manager is asked to confirm, and is told that a real plant will need a fresh installation.
- When stages tie for the smallest capacity, all of them are named as limiting. The band under the chart gives their initials, which its legend explains.
- A breakdown's report says what happened, in up to 80 characters, and its expected last day down. It starts today, needs no approval, and is never refused for demand. Its form shows which of its days would be short.
- An overrun is a breakdown that starts the day after a job's last. It's reported while the job is under way, also says what happened, and stands whatever later happens to the job. It's its unit's one open breakdown even before it starts.
- The expected last day can be changed. It can't be put before today or the first day, or more than 730 days ahead. Saving the same day again records nothing.
- An open breakdown counts through its expected last day or today, whichever is later. Past the expected day, it's "Overdue".
- From its first day on, "Back in service" closes a breakdown, with today as its last day down. Until its first day has gone by it can be taken back, which closes it, and it then never counts.
- An action on a breakdown, or a report of an overrun, is refused if the breakdown or the job has changed since the screen showed it.
- Approvals stand after a report. The warning of short days names the breakdowns on those days, and an "Overdue" label stands out from its red.
- "Lost to breakdowns" is the output with every unit working, less the output with only the breakdowns counted. "Lost to shutdowns" is whatever more the shutdowns lose.
- The overview lists the open breakdowns, overdue ones first, then by first day. The Breakdowns screen has the closed ones too.
- A closed breakdown keeps its days after its unit is removed, and names it as in "Train 2 (removed)".
- The day's panel says "broken down" of a unit that has both a breakdown and a shutdown.
