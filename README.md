# Maintenance in the Shadow

A desalination plant's shutdown plan. While one team's maintenance is holding output down, another team can often stop a unit and lose no more water. This app charts output against demand, names each day's limiting stage, and shows those *shadows*. Engineers are offered the cheapest dates for each job, and the plant manager approves a shutdown only if demand is still met, one at a time or all the ready ones in one go. Engineers also report breakdowns and overruns, which count at once and cast shadows too.

## Starting it
    ADMIN_EMAIL=you@example.com ADMIN_PASSWORD=a-long-password stet run

Open http://127.0.0.1:8080 and sign in with those, as the plant manager. Add your units and demand, or load the example plant for a trial, which can't be removed afterward. Invite the engineers from People, in the menu under your name. `stet run` prints each invitation's link instead of mailing it. Without those two settings the server starts, but a new one has nobody who can sign in.

[NOTES.md](NOTES.md) has the rules, and who may do what. Any manager can demote or disable another.

## What's proved
`stet prove` shows these for every change that the server can save, including any that's added later. Each is also checked on every save, a row at a time.
- No shutdown is approved unless each of its days has a demand, which every stage can still meet with the breakdowns and everything that's approved counted. Raising demand, changing the units or a breakdown afterward can still leave a day short, and so can one that becomes overdue.
- Only the engineers of a unit's stage add, move, edit or cancel its shutdowns. The one exception is that a manager can add shutdowns to an empty plant, which is how the example is loaded. A shutdown is filed under its unit's stage, and a unit never changes stage.
- Only a manager approves, declines, enters demand or changes the units. Demand is never cleared.
- An approval doesn't survive a change of unit or of dates, unless the job is ended early, which makes today its last day. Nothing else can be done to an approved job once its first day has gone by.
- A canceled job never changes again, and a declined one isn't approved until it's asked for again.
- A job is inside its window. No job is added or moved, and no demand is entered, on a day that has gone by or that's more than 730 days ahead.
- A day that has gone by keeps its units' capacities, its demand, its approved shutdowns and its breakdowns. So its output, limiting stages and shortfall never change, by any change or as time passes, and nor does whether it's blank. A removed unit never changes again, and has no open breakdown, and no shutdowns but canceled ones.
- Each change to a shutdown raises its revision, and is added to its history with the right person, time, deed, dates and unit, and a reason if it was declined. No history is edited or removed.
- A reported unit counts as down on every day from its first up to today, until an engineer of its own stage closes the breakdown. Only a stage's engineers report or change its breakdowns, and no change gives a unit a second open one.
- A breakdown starts today, or the day after the last of a job that's under way on its unit. Its unit, account and first day never change, and a closed one never changes at all.
- An expected last day is set from today to 730 days ahead, and not before the first day. "Back in service" makes today the last day, and nothing is taken back once its first day has gone by.
- Each change to a breakdown raises its revision, and is added to its history with the right person, time, step and days.

It shows these of what the server accepts.
- An approval by a job's own button succeeds just when a manager sends it for a waiting job that hasn't changed, the job fits demand on an up-to-date plan, and the cost that's sent is the one that the page works out from that plan.
- A list of requests is accepted just from a manager. It changes no shutdown but those that it's sent, and only approves them, each on the unit and dates that were sent and with one entry in its history. One that's approved already is left alone, so a second press records nothing again. The reply says truly which were approved.
- A request in that list is approved only if it's waiting, at the revision that was sent, and cost no more than was sent just before any was approved. Such a request is left only if it wouldn't meet demand beside what's then approved.
- Requesting, moving, editing, canceling, ending early and declining succeed just when they're allowed and the job is as the person saw it. Each saves what was asked for, and changes no other shutdown. Entering demand for a run of days sets just those days.
- Reporting a breakdown or an overrun, changing its expected last day, "Back in service" and taking it back succeed just when they're allowed, whatever the demand, and the breakdown or the job is as the engineer saw it. Each saves what was asked for, and changes no shutdown and no other breakdown.
- Once adding, resizing or removing a unit succeeds, it holds from today on, whatever was set earlier that day, and no other unit has changed.
- The plan that the page is sent has all of the saved units, demand, shutdowns and breakdowns, and no others.

It shows these of the page's sums, by comparing them with the plain ones in share/model.stet. They count every approved job in that plan but the job's own, and no other. They count each breakdown that wasn't taken back, and an open one through its expected last day or today, whichever is later.
- A job's cost is the output without it less the output with it, over its days. The page gives a reason why it can't be approved just when a day's demand would be missed or hasn't been entered.
- What a shadow saves a job is how much less than usual it costs, added up over the days on which it's cheaper. That's more than nothing if any of its days is in a shadow.
- Every start date in a window is priced. The first suggestion costs the least of those that don't fall below demand. Ties go to dates whose demand has been entered, and then to the earliest.
- Each later suggestion is the best of those that overlap no earlier one, and there are fewer than three only when none is left.
- "Better dates" are the best in what's left of the job's window. They're offered just when the job can still be changed, and they cost less, or its present dates are short or have gone by.
- A request counts as ready just when it would meet demand and has no "Better dates". What a list would lose together is the output without any of it less the output with all of it. A reason why it doesn't fit together is given just when one of its days would then miss demand or has none.
- The warning of short days finds every day from today to 730 days ahead on which output is below demand, and no other. It leaves out days before the plant had any unit.
- The short days that are worked out for a report's form are just those of its days that would be below demand.
- The list of open breakdowns has all of them and no others, overdue ones first, and then by first day.

It shows these for whatever schedule and days they're given. It also shows that a schedule that's built for some days, with or without the waiting requests, is right on those days, and knows which units are down for a breakdown.
- A day's output is the smallest of the stages' working capacities on that day, and the limiting stages are just those that equal it. Stopping a unit never raises output.
- A unit's shadows are just the days on which it's working, and could stop for less than usual without falling below demand. Each has the right cost.
- "Lost to breakdowns", "Lost to shutdowns", "Saved by sharing days" and "Days below demand" are right, and no day adds a negative amount to them. A day before the plant had any unit adds nothing.

### Where the proofs stop
- They cover calls that return, and not one that panics, as on an overflow. They take Stet's word for its store, for who is signed in and in what role, and for a new id's not being empty.
- They end at the functions in share/. The compiler checks that no screen asks for a quote on a schedule of its own, but not what a screen passes to them, works out from a day's output, or draws. The overview's shadows and totals are right only if it passes the right schedule.
- Rows that another release saved are checked when the server starts, and only for their unit, their stage and their window, and that no unit has two open breakdowns.
- A day has gone by when the server's clock says so. If that's set back, the day can be changed again.
- That the example's approvals still meet demand once all of them are in is checked on every load.
- That only a manager sets someone else's name is only checked on every save.

## What's only tested
- The screens: that each passes the job, the window and the days that it shows, and draws the answer, including blank days and the warnings of short days and of dates that have no demand yet.
- That Approve is stopped once if the job has got dearer while it was on the screen.
- That the list of ready requests has those of the screen, in its order, stays as it is while it's open, and is what's sent. Also that the earlier of two that clash is the one approved, the reasons in the message, how long that stays, and that it's right after a lost reply.
- Which jobs and breakdowns a job is in the shadow of, alone or together, or is already stopped for, and which the warning of short days names.
- That a breakdown is labeled "Overdue", and that the day's panel and the chart tell it from a shutdown. That the label stands out in the warning was only looked at.
- Which jobs clash with which, the water to spare, and which jobs are "worth a look", in what order.
- That the history shows each entry's unit by its latest name.
- That the first release's data opens, with its units counted on every earlier day. src/first_release/ is a data folder that it saved.
- That a valid change to the units or to single cells of demand is accepted, that no two units share a name, and that an edit from a form that's out of date is refused.
- Which day is today, signing in, invitations, and that only managers see email addresses. Everyone who is signed in may read the whole plan, so no table is private.

`stet test --scripts` runs the tests, which need Node 22.15 or later, Chromium and Python 3.9 or later. They include people acting at once, lost replies, crashes, and 1,000 shutdowns and 300 breakdowns on 60 units through the built server and its screens. At that size, Approvals takes 1 to 1.5 s and the other screens under half a second. Approvals is slower if the queue is very long, and has taken 5 s with 700 requests whose windows were two years wide. It took 2.7 s with all 60 units broken down for two years. Approving 200 ready requests takes about 1.2 s from the press to the message, of which 0.2 s is the server's. The server took 3 s over a list of 1,800.

## Finding your way
- share/ has the sums, which the server and the page both use. Start with output.stet and cost.stet. model.stet says what they should come to.
- src/ is the server. state.stet has the saved data and its rules, past.stet proves that those keep past days as they were, listing.stet says what approving a list has to come to, and access.stet says who may do what. The tests of the screens are here too, since they run against the real server.
- site/ is the page, which starts in site/src/app.stet.

The page uses Stet's look, data table and grid, dialogs, menus, toasts and tooltips. Stet has no chart, so the timeline and the calendar are drawn here. These parts were left out:
- extra/sortable puts rows in order, and can't move a bar along dates.
- extra/zoomable scales a picture, where the timeline has to show other days.
- extra/panes and tabs would hide or squeeze things that are read together.
- extra/data_table isn't used for the list of ready requests, which has a fixed order and nothing to sort, filter or select. It's the look's plain list.
- toasts outlast the screen and hold only text, so the message after that list is the look's alert.
- combobox isn't needed for the few units in a stage.

## Putting it online
Stet's pages are experimental, and `stet doc KNOWN.pages` lists their known bugs.

For a hosting service, run `stet release --verify --target x86_64-linux-gnu` and then `stet deploy docker`, which adds a Dockerfile and out/backup. Ship everything in out/, and give it these settings. `stet doc DEPLOY BACKUPS` has the rest. Take a backup before you upgrade from a release that had no breakdowns, which can't open the data afterward.
- HOST=0.0.0.0 serves other machines, and PORT is 8080 by default. HOSTS lists the names that people call it by, separated by commas, such as plan.example.com or a router's nas.lan or nas.fritz.box. The server refuses any other, apart from an address or a local name such as localhost.
- STET_BEHIND_PROXY=https says that a proxy in front of it handles TLS. With no proxy, as on a local network, set it to `none`. Passwords and cookies then travel unencrypted.
- DATA is the folder that it saves in, which has to be on a disk that lasts. After the first start, set DATA_THERE=1, so that it won't start empty if that disk is missing. Back it up with `out/backup --from FOLDER --to NEW_FOLDER`, and never with cp.
- ADMIN_EMAIL and ADMIN_PASSWORD add a plant manager. Use an address that's yours, since its mail can reset the password. If no manager can sign in, a new address adds another.
- SMTP is the mail relay's HOST:PORT, and SMTP_LOGIN is user:password@HOST if it needs a login. MAIL_FROM is the sender's address, and SITE_URL is where a mail's links lead.
