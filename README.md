# Maintenance in the Shadow

This web app plans the maintenance shutdowns of a desalination plant. Water passes through intake, filtering and salt removal, so a day's output is what the weakest of those stages can pass. While one team's work is holding output down, another team can often stop a unit and lose no more water. Those days are a *shadow*.

Each stage's engineers plan its shutdowns, and are offered the dates that lose the least water. They also report breakdowns, which count at once. The plant manager enters the units and the daily demand, and can approve a shutdown only if demand would still be met.

## Planning a job in a shadow
Start a trial server from this folder.

    DATA=tmp/trial ADMIN_EMAIL=you@example.com ADMIN_PASSWORD=a-long-password stet run

1. Open http://127.0.0.1:8080, and sign in with that address and password. You're the plant manager.
2. Press "Load an example plant", and then "Load it". The overview says that today's output is 300,000 m³, that 870,000 m³ is lost to shutdowns, and that 360,000 m³ is saved by sharing days.
3. Choose People from the menu at the top right, and invite Ivy, at ivy@example.com, as an "Intake engineer". The server prints her link instead of mailing it.
4. Open that link in a private window, choose a password, and sign in as Ivy.
5. Press "Plan a shutdown". The planner starts on Intake pump 1 for three days, and has already picked the best dates, which begin a week from today. They say "Costs no water" and "In the shadow of RO train 2", and the shadow saves 135,000 m³. The next best dates cost 27,000 m³.
6. Call the job "Replace seals", and press "Request approval".
7. As the manager, open Approvals. The job's card says "Demand is met, with at least 19,000 m³ a day to spare." Press its Approve button.
8. Open Overview. The water lost to shutdowns is still 870,000 m³, and the water saved by sharing days has risen to 495,000 m³.

The example can't be removed from a plant. For your own, start the server without `DATA=tmp/trial`, and enter your units on Plant and your demand on Demand. [NOTES.md](NOTES.md) has the rest of the rules.

## Ready requests and overdue units
The manager can also approve all of the *ready* requests in one go. A request is ready if it meets demand, has no better dates and isn't at risk.

A broken unit is *overdue* once its expected last day down has gone by. Nobody knows when it will be back, so outputs, costs, totals and suggested dates count it as working from tomorrow. A job is *at risk* if it meets demand on that count, but one of its days would be short if every overdue unit stayed down. A request's card, its page and the planner then say so, and name the first such day. That rule has limits:
- It only knows of units that are overdue now. One that hasn't passed its expected last day is still counted on to be back after it.
- It supposes that all of the overdue units stay down for good, so it warns of a job next year too, and names every one of them.
- It doesn't stop a request's own Approve button, or warn of a job that's already approved. The warning of short days doesn't look ahead for an overdue unit either.

## Other limits
- Approve is stopped twice for one rise in cost, if the screen was out of date.
- Unit names that differ only by a doubled, no-break or zero-width space count as different.
- Dates that are pasted into the Demand table are ignored, so the figures go on the rows that they're pasted over. The refusal of a mistyped figure goes away with the next entry.
- A list of ready requests can lose more water than its total showed, since each request's cost is only checked by itself.
- An overrun that hasn't started blocks another report on its unit.
- A job that's withdrawn on its first day leaves no loss on record, and a late "Back in service" overstates one.
- The planner doesn't name the jobs that lose a job's shadow while it's lengthened and waits to be approved again.
- A unit that has had a job done can't be removed.

## What's proved
`stet prove` shows that no saved change can break these rules, even in a feature that's added later. The server also checks them on every save.
- No shutdown is approved unless each of its days has a demand that's still met, counting the breakdowns and everything that's approved. A day can still fall short afterward, as when demand is raised or a unit breaks down.
- Only a stage's engineers plan and change its shutdowns and breakdowns, except that a manager can add shutdowns to an empty plant, as the example does. Only a manager approves, declines, enters demand or changes the units.
- An approval doesn't survive a change of unit or dates, unless the job is ended early. Nothing else can be done to an approved job once its first day has gone by.
- The output, limiting stages and shortfall of a day that has gone by never change. Nor does a canceled job, a closed breakdown or a removed unit.
- A job stays inside its window, and demand is never cleared. Neither is put on a day that has gone by or is more than 730 days ahead.
- A reported unit counts as down from its first day until an engineer of its stage closes the breakdown. A unit never gets a second open one.
- Each change to a shutdown or a breakdown is recorded, with who did what and when, and no entry is edited or removed.

It shows this about what the server does.
- Approve works just when a manager presses it, the job is waiting and unchanged, demand would be met, and the cost that's sent is still its cost.
- A list approves only its own requests, and only those that are waiting, unchanged and no dearer. It leaves one of those only if it wouldn't meet demand or would be at risk. None that it approved would have a short day if the overdue units stayed down. Each approval is recorded once, and the reply says truly which were approved.
- Requesting, canceling, ending early and declining a job work just when they're allowed, and so do editing one from an up-to-date form, and reporting and following up a breakdown. Each saves the right dates and status, and changes no other job.
- "Set demand" gives a run of days its figure, and changes no other day. Adding, resizing or removing a unit takes effect from today, and changes no other unit.
- The page is sent all of the saved units, demand, shutdowns and breakdowns, and no others.

It also shows that the page's sums agree with the plain ones in share/model.stet.
- Each day's output and limiting stages are right, and so are the short days, each unit's shadows and the overview's four totals.
- A job's cost and its shadow's saving are right. It's found to meet demand, to be at risk or to be ready just when that's so.
- The first dates that are suggested cost the least of any in the window that don't fall below demand, and each later suggestion is the best that overlaps no earlier one. "Better dates" are the best in the window, and are offered just when the job can still be changed and they'd help.
- What a list would lose together is right, and it's found not to fit just when it wouldn't with the overdue units down.

The proofs cover calls that return, and not one that panics. They take Stet's word for its store and for who is signed in, and they trust the server's clock, so setting that back reopens a day. Data that another release saved gets only a few checks, when the server starts.

Three rules are only checked as the server runs. The example's approvals have to meet demand once all of them are in, only a manager sets someone else's name, and an invitation's recorded sender has to be a manager who can sign in.

## What's only tested
- The screens are only tested, including that each passes the right job and days to the sums, draws the answer, and sends the server what was typed or shown.
- So is the wording of each warning and refusal, with the days, units and jobs that it names. That includes whose shadow a job is in, which jobs clash, the water to spare and which jobs are "worth a look".
- Typing and pasting in the Demand table are tested with drawn runs of entries, on a slow or dropped connection and beside a colleague's.
- Tests alone show that a unit's stage, name and edited capacity and a decline's reason are saved as they were typed, that a unit's name has to be free, and that a form that's out of date is refused.
- Signing in, invitations, who gives roles and sees email addresses, which day is today, and opening an earlier release's data are only tested too.

`stet test --scripts` runs the tests, which need Node 22.15 or later, Chromium and Python 3.9 or later. They include the walk-through above, people acting at once, lost replies and crashes, and a plan of 1,000 shutdowns and 300 breakdowns on 60 units. At that size Approvals opens in 1 to 1.5 s, and the other screens in under half a second. With 700 requests waiting, whose windows were two years wide, Approvals has taken 5 s.

## Finding your way
The server is in src/, the page is in site/, and the sums that both use are in share/. [AGENTS.md](AGENTS.md) has more for a programmer.

The page uses Stet's look, data table and grid, dialogs, menus, toasts and tooltips. Stet has no chart, so the timeline and the calendar are drawn here. These parts were left out:
- extra/sortable puts rows in order, and can't move a bar along dates.
- extra/zoomable scales a picture, where the timeline has to show other days.
- extra/panes and tabs would hide or squeeze things that are read together.
- The list of ready requests has nothing to sort, filter or select, so it isn't an extra/data_table. Its message isn't a toast, since those outlast the screen and hold only text.
- combobox isn't needed for the few units in a stage.

## Putting it online
Stet's pages are experimental, and `stet doc KNOWN.pages` lists their known bugs.

For a hosting service, run `stet release --verify --target x86_64-linux-gnu` and then `stet deploy docker`, which adds a Dockerfile and out/backup. Ship everything in out/, and give it these settings. `stet doc DEPLOY BACKUPS` has the rest. Take a backup before you upgrade from a release that had no breakdowns or didn't record who sent an invitation, which can't open the data afterward. Look through People for that release's invitations too, since they aren't withdrawn when their sender is disabled or demoted.
- HOST=0.0.0.0 serves other machines, and PORT is 8080 by default. HOSTS lists the names that people call it by, separated by commas, such as plan.example.com or a router's nas.lan or nas.fritz.box. The server refuses any other, apart from an address or a local name such as localhost.
- STET_BEHIND_PROXY=https says that a proxy in front of it handles TLS. With no proxy, as on a local network, set it to `none`. Passwords and cookies then travel unencrypted.
- DATA is the folder that it saves in, which has to be on a disk that lasts. After the first start, set DATA_THERE=1, so that it won't start empty if that disk is missing. Back it up with `out/backup --from FOLDER --to NEW_FOLDER`, and never with cp.
- ADMIN_EMAIL and ADMIN_PASSWORD add a plant manager. Use an address that's yours, since its mail can reset the password. If no manager can sign in, a new address adds another.
- SMTP is the mail relay's HOST:PORT, and SMTP_LOGIN is user:password@HOST if it needs a login. MAIL_FROM is the sender's address, and SITE_URL is where a mail's links lead.
