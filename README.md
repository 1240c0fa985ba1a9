# Maintenance in the Shadow

A desalination plant's shutdown plan. While one team's maintenance is holding output down, another team can often stop a unit and lose no more water. This app charts output against demand, names each day's limiting stage, and shows those *shadows*. Engineers are offered the cheapest dates for each job, and the plant manager approves a shutdown only if demand is still met, one at a time or all the ready ones in one go. Engineers also report breakdowns and overruns, which count at once and cast shadows too.

## Starting it
    ADMIN_EMAIL=you@example.com ADMIN_PASSWORD=a-long-password stet run

Open http://127.0.0.1:8080 and sign in with those, as the plant manager. Add your units and demand, or load the example plant for a trial, which can't be removed afterward. Invite the engineers from People, in the menu under your name. `stet run` prints each invitation's link instead of mailing it. Without those two settings the server starts, but a new one has nobody who can sign in.

[NOTES.md](NOTES.md) has the rules, and who may do what. Any manager can demote or disable another, which withdraws the unaccepted invitations that they were the last to send. That leaves out invitations from a release that didn't record the sender, so check People for those.

### Overdue units
Nobody knows when an overdue unit will be back, so outputs, costs, totals and suggested dates count it as working from tomorrow. A job is *at risk* if it meets demand on that count, but one of its days would be short if every overdue unit stayed down. A request that's at risk says so, and isn't approved with the ready ones. That rule has limits:
- It only knows of units that are overdue now. One that hasn't passed its expected last day is still counted on to be back after it.
- It supposes that all of the overdue units stay down for good, so it warns of a job next year too, and names every one of them.
- It doesn't stop a request's own Approve button, or warn of a job that's already approved. The warning of short days doesn't look ahead for an overdue unit either.

## What's proved
`stet prove` shows everything in the next three lists. "Where the proofs stop" has the gaps that they share.

### Rules that no saved change can break
These hold for any feature that's added later, too. The server also checks them on every save.
- No shutdown is approved unless each of its days has a demand that's still met, counting the breakdowns and everything that's approved. A day can still fall short afterward, if demand is raised, the units change, or a unit breaks down or stays down longer than expected.
- Only the engineers of a unit's stage add, move, edit or cancel its shutdowns. The one exception is that a manager can add shutdowns to an empty plant, which is how the example is loaded. A unit never changes stage.
- Only a manager approves, declines, enters demand or changes the units. Demand is never cleared.
- An approval doesn't survive a change of unit or of dates, unless the job is ended early, which makes today its last day. Nothing else can be done to an approved job once its first day has gone by.
- A canceled job never changes again, and a declined one isn't approved until it's asked for again.
- A job is inside its window. No job is added or moved, and no demand is entered, on a day that has gone by or that's more than 730 days ahead.
- A day that has gone by keeps its units' capacities, its demand, its approved shutdowns and its breakdowns. So its output, limiting stages and shortfall never change.
- A removed unit never changes again. It has no open breakdown, and no shutdowns but canceled ones.
- Each change to a shutdown or a breakdown is added to its history, with who did what, when, and for which dates. A shutdown's entry also has its unit, and a reason if it was declined. No entry is edited or removed.
- A reported unit counts as down on every day from its first up to today, until an engineer of its own stage closes the breakdown. Only a stage's engineers report or change its breakdowns, and a unit never gets a second open one.
- A breakdown starts today, and an overrun starts the day after the last day of a job that's under way. Its unit, its first day and what was said to have happened never change. A closed one never changes at all.
- An expected last day is set from today to 730 days ahead, and not before the first day. "Back in service" makes today the last day, and nothing is taken back once its first day has gone by.

### What the server does with each action
- A job's own Approve button works just when a manager presses it, the job is waiting and unchanged, demand would be met, and the cost that's sent is still its cost.
- Only a manager can approve a list of requests. That approves nothing outside the list, and only on the units and dates that were sent. Each approval is recorded once, even if the list is sent again, and the reply says truly which were approved.
- A request in the list is approved only if it's still waiting, unchanged and no dearer. Such a request is left only if it wouldn't meet demand, or would be at risk, beside what's then approved. Each cost is compared by itself, just before any is approved, so the list's total isn't guaranteed.
- Once a list has been approved, none of the requests that it approved would have a short day if the overdue units stayed down.
- Requesting, canceling, ending early and declining work just when they're allowed and the job is as the person saw it. Each saves the right dates and status, and changes no other shutdown. That a decline keeps the reason as it was typed is only tested.
- Moving or editing a job from an up-to-date form works just when it's allowed, saves what was asked for, and changes no other shutdown. That an out-of-date form is refused is only tested.
- Reporting a breakdown or an overrun, changing its expected last day, "Back in service" and taking it back work just when they're allowed and the breakdown or the job is as the engineer saw it. Demand never stops them. Each saves what was asked for, and changes no shutdown and no other breakdown.
- "Set demand" gives a run of days the figure that was entered, and changes no other day. Typing or pasting in the Demand table is only tested.
- Adding, resizing or removing a unit takes effect from today on, and changes no other unit. A new unit has the capacity that was entered. That it has the right stage and name, and that an edit saves the capacity and name that were typed, is only tested.
- The page is sent all of the saved units, demand, shutdowns and breakdowns, and no others.

### The figures that the page works out
The figures are proved against the plain sums in share/model.stet. They count every approved job but the one that's being priced, and every breakdown that wasn't taken back. An open breakdown counts through its expected last day or today, whichever is later, so an overdue unit counts as working from tomorrow.
- A job's cost is the output without it less the output with it, over its days. It's said not to meet demand just when one of its days would be short, or has no demand entered.
- What a shadow saves a job is how much less than usual it costs, added up over the days on which it's cheaper. That's more than nothing if any of its days is in a shadow.
- Every start date in a window is priced. The first suggestion costs the least of those that don't fall below demand. Ties go to dates whose demand has been entered, and then to the earliest.
- Each later suggestion is the best of those that overlap no earlier one, and there are fewer than three only when none is left.
- "Better dates" are the best in what's left of the job's window. They're offered just when the job can still be changed, and they cost less, or its present dates are short or have gone by.
- A job is said to be at risk just when it meets demand, but would have a short day if the overdue units stayed down. Those are the units whose open breakdown is past its expected last day.
- A request counts as ready just when it would meet demand, isn't at risk and has no "Better dates".
- What a list would lose together is the output with none of its requests less the output with all of them. It's said not to fit together just when one of their days would then be short with the overdue units down, or has no demand entered.
- The warning of short days finds every day from today to 730 days ahead on which output is below demand, and no other. It leaves out days before the plant had any unit. The screen names the first three runs of them.
- The form that reports a breakdown finds just those of its days that would be below demand.
- The list of open breakdowns has all of them and no others, overdue ones first, and then by first day.
- A day's output is the smallest of the stages' working capacities on that day, and the limiting stages are just those that equal it. Stopping a unit never raises output.
- A unit's shadows are just the days on which it's working, and could stop for less than usual without falling below demand. Each has the right cost.
- "Lost to breakdowns", "Lost to shutdowns", "Saved by sharing days" and "Days below demand" are right, and no day adds a negative amount to them. A day before the plant had any unit adds nothing.
- "Count waiting requests" adds the waiting requests to the plan, and nothing else.

### Where the proofs stop
- They cover calls that return, and not one that panics, as on an overflow. They take Stet's word for its store, for who is signed in and in what role, and for a new id's not being empty.
- They cover the server and the sums in share/, but not the screens. That a screen passes the right job, days and plan to those sums, draws the answer, and sends the server what was typed or shown is only tested. [REVIEWS.md](REVIEWS.md) has the known bugs there.
- Data that another release saved gets only a few checks, when the server starts: that each job and open breakdown is on a unit of its stage, that each job is inside its window, and that no unit has two open breakdowns.
- A day has gone by when the server's clock says so. If that's set back, the day can be changed again.
- That the example's approvals still meet demand once all of them are in is checked on every load.
- That only a manager sets someone else's name, and that the recorded sender of each open invitation is still a manager who can sign in, are only checked on every save.

## What's only tested
- The screens: that each passes the job, the window and the days that it shows, and draws the answer, including blank days and the warnings of short days and of dates that have no demand yet.
- That each figure in the Demand table is saved, replaced by the manager's later one or said not to be saved, and that only saved changes are reported. The tests draw runs of entries on a slow or dropped connection, beside a colleague's.
- Where the warning of a job at risk is shown, and the units and the day that it names.
- That lanes and forms show a unit's whole name, with drawn names and window widths. The list that a Unit box opens is the browser's own.
- That an invitation's sender is recorded, that its link dies when they're disabled or demoted, and that an earlier release's doesn't. src/before_senders/ is a data folder with one of those.
- That Approve is stopped once if the job has got dearer while it was on the screen.
- That the list of ready requests has those of the screen, in its order, stays as it is while it's open, and is what's sent. Also that the earlier of two that clash is the one approved, the reasons in the message, how long that stays, and that it's right after a lost reply.
- Which jobs and breakdowns a job is in the shadow of, alone or together, or is already stopped for, and which the warning of short days names.
- That a breakdown is labeled "Overdue", and that the day's panel and the chart tell it from a shutdown. That the label stands out in the warning was only looked at.
- Which jobs clash with which, the water to spare, and which jobs are "worth a look", in what order.
- That the history shows each entry's unit by its latest name.
- That the first release's data opens, with its units counted on every earlier day. src/first_release/ is a data folder that it saved.
- That a valid change to the units or in the Demand table is accepted and saved as it was typed, that no two units share a name, and that an edit from a form that's out of date is refused.
- Which day is today, signing in, invitations, and that only managers give roles or see email addresses. Everyone who is signed in may read the whole plan, so no table is private.

`stet test --scripts` runs the tests, which need Node 22.15 or later, Chromium and Python 3.9 or later. They include people acting at once, lost replies, crashes, and 1,000 shutdowns and 300 breakdowns on 60 units through the built server and its screens. At that size, Approvals takes 1 to 1.5 s and the other screens under half a second. Approvals is slower if the queue is very long, and has taken 5 s with 700 requests whose windows were two years wide. It took 2.7 s with all 60 units broken down for two years. Approving 200 ready requests takes about 1.2 s from the press to the message, of which 0.2 s is the server's. The server took 3 s over a list of 1,800. Three overdue units made Approvals no slower.

## Finding your way
- share/ has the sums, which the server and the page both use. Start with output.stet and cost.stet. model.stet says what they should come to.
- src/ is the server. state.stet has the saved data and its rules, past.stet proves that those keep past days as they were, approve_listed_spec.stet says what approving a list has to come to, and access.stet says who may do what. The tests of the screens are here too, since they run against the real server.
- site/ is the page, which starts in site/src/app.stet.

The page uses Stet's look, data table and grid, dialogs, menus, toasts and tooltips. Stet has no chart, so the timeline and the calendar are drawn here. These parts were left out:
- extra/sortable puts rows in order, and can't move a bar along dates.
- extra/zoomable scales a picture, where the timeline has to show other days.
- extra/panes and tabs would hide or squeeze things that are read together.
- extra/data_table isn't used for the list of ready requests, which has a fixed order and nothing to sort, filter or select. It's the look's plain list.
- toasts outlast the screen and hold only text, so the message after that list is the look's alert.
- combobox isn't needed for the few units in a stage.

## Putting it online
Stet's pages are experimental, and `stet doc KNOWN.pages` lists their known bugs.

For a hosting service, run `stet release --verify --target x86_64-linux-gnu` and then `stet deploy docker`, which adds a Dockerfile and out/backup. Ship everything in out/, and give it these settings. `stet doc DEPLOY BACKUPS` has the rest. Take a backup before you upgrade from a release that had no breakdowns or didn't record who sent an invitation, which can't open the data afterward.
- HOST=0.0.0.0 serves other machines, and PORT is 8080 by default. HOSTS lists the names that people call it by, separated by commas, such as plan.example.com or a router's nas.lan or nas.fritz.box. The server refuses any other, apart from an address or a local name such as localhost.
- STET_BEHIND_PROXY=https says that a proxy in front of it handles TLS. With no proxy, as on a local network, set it to `none`. Passwords and cookies then travel unencrypted.
- DATA is the folder that it saves in, which has to be on a disk that lasts. After the first start, set DATA_THERE=1, so that it won't start empty if that disk is missing. Back it up with `out/backup --from FOLDER --to NEW_FOLDER`, and never with cp.
- ADMIN_EMAIL and ADMIN_PASSWORD add a plant manager. Use an address that's yours, since its mail can reset the password. If no manager can sign in, a new address adds another.
- SMTP is the mail relay's HOST:PORT, and SMTP_LOGIN is user:password@HOST if it needs a login. MAIL_FROM is the sender's address, and SITE_URL is where a mail's links lead.
