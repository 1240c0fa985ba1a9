# Notes

## Open questions for the owner
- **May demand be raised above what the approved plan can make?** We allow it, since demand is a fact and not a choice. The same goes for lowering a unit's capacity, or removing a unit. Approvals stand, and Overview, Demand and Plant show everyone the short days until the manager withdraws one or an engineer moves a job.
- **May a job that costs no water be approved on a day that's already short?** We refuse it, since output would be below demand.
- **May a job be approved before its days' demand has been entered?** We refuse it, since nothing shows that it's safe.
- **Should days that have gone by keep their output when the units change?** A capacity has no dates, so adding, removing or resizing a unit redraws past output, costs and short days. Setting a worn-out pump to 0 can show last week as short. The alternative is to date each capacity, which would also let a unit be retired, or one be planned ahead.
- **Should dates that can be approved now come before cheaper ones with no demand yet?** We offer the cheapest first, with a warning, so all three suggestions may have to wait for the manager to enter demand.
- **Should the history name the unit?** It has only the dates. After a job is switched to another unit, it reads "moved it to" the same dates, and nothing shows which unit was approved before.
- **Should the example be removable?** One press loads it for good: its demand can't be cleared, and a unit can't be removed once one of its approved jobs has begun. A real plant then needs a new data folder.
- **Should a job that's sheltered only by several others together name them all?** It names none, though its cost and its saving are right.
- **Should old declined and lapsed jobs leave "Jobs worth a look"?** They stay until an engineer moves or cancels them, and come first, so eight of them hide every saving.
- **Which time zone is the plant in?** We use Gulf Standard Time, UTC+4 (share/calendar.stet).

## Rules that must always hold
1. A day's output is the smallest of the three stages' total working capacities. A unit that two jobs stop at once is only counted once.
2. No shutdown is approved if output would fall below demand on any of its days, counting everything that's already approved.
3. Only a stage's own engineers move, edit or cancel its shutdowns. Nobody else plans one either, apart from the examples that the manager can load into an empty plant.
4. Only the manager approves or declines a shutdown, enters demand, or changes the plant's units.
5. An approval is for one unit and its dates. A shutdown that's moved or shortened has to be approved again, unless it's ended early.
6. Days that have gone by aren't rewritten: no approved shutdown is added to one or taken off it, and its demand stays.
7. The first dates that an engineer is offered lose the least additional water of any in the job's window that don't fall below demand.
8. Each change to a shutdown is recorded in its history, which is never edited or removed.

## Who may see and do what
| Person | Sees | Does |
|-|-|-|
| Visitor | The sign-in form | Nothing. People join only by the manager's invitation |
| Observer | The whole plan: units, demand, shutdowns and their history | Nothing |
| Engineer, of one stage | The same | Plans, moves, edits and cancels that stage's shutdowns, and ends one early |
| Plant manager | The same, and people's email addresses | Enters units and demand, approves, declines, withdraws an approval, invites people and gives roles |

## Other rules that a user would notice
- Every volume is in whole cubic meters of finished water a day, so that the stages can be compared. A stage with no units makes nothing.
- A shutdown takes one unit out for 1 to 90 whole days. Shutdowns and demand can be entered from today to 730 days ahead.
- A day's demand can be changed, but not cleared.
- Each job has a window, from its earliest start to its deadline, and its dates have to be inside that.
- Only approved shutdowns count toward output, costs and suggestions. The overview can also show what the waiting requests would do.
- A job's cost is the output without it, less the output with it, over all its days. So two jobs that shelter each other can each cost nothing, while together they cost water.
- Of dates that cost the same, those whose demand has been entered come first, and then the earliest. Later suggestions don't overlap earlier ones.
- A day with no demand entered doesn't count as below demand. So the cheapest dates may be ones that can't be approved yet, which is said wherever they're offered.
- "The shadow saves" adds up the days on which a job costs less than usual. A day on which it costs more takes nothing off that.
- "In the shadow of" names the jobs that would each lower the cost by themselves. If it takes several together, none is named.
- An engineer may ask for dates that can't be approved yet, and is warned.
- Changing only a job's title, note or window keeps its approval. Saving a declined job asks again.
- Once an approved shutdown's first day has gone by, it can only be ended early, which makes today its last day. If it overruns, the engineer plans another on the same unit.
- The manager gives a reason for declining a job or withdrawing its approval.
- A canceled shutdown stays in the list, and can't be brought back.
- A unit stays in its stage, and can be removed only while it has no shutdowns but canceled ones. A change to its capacity applies to every day, including those that have gone by.
- "Saved by sharing days" is how much more would be lost if each stage had its shutdowns on days of its own.
- An approval is stopped once if the job has changed or got dearer while the manager's screen was showing it, or if that screen is out of date.
- No two units have the same name.
- The overview points out at most eight jobs that should move, the soonest first.
- The example can be loaded only while there are no units and no demand.
- When stages tie for the smallest capacity, all of them are named as limiting.
