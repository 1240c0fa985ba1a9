# Maintenance in the Shadow

A desalination plant's shutdown plan. While one team's maintenance is holding output down, another team can often stop a unit and lose no more water. This app charts output against demand, names each day's limiting stage, and shows those *shadows*. Engineers are offered the cheapest dates for each job, and the plant manager approves a shutdown only if demand is still met.

## Starting it
    ADMIN_EMAIL=you@example.com ADMIN_PASSWORD=a-long-password stet run

Open http://127.0.0.1:8080 and sign in with those, as the plant manager. Add your units and demand, or load the example plant for a trial. Invite the engineers from People, in the menu under your name. `stet run` prints each invitation's link instead of mailing it. Without those two settings the server starts, but a new one has nobody who can sign in.

[NOTES.md](NOTES.md) has the rules, who may do what, and the open questions. Any manager can demote or disable another.

## What's proved
`stet prove` shows these for every change that the server can save. Each is also checked on every save.
- No shutdown is approved unless each of its days has a demand, which every stage can still meet with everything that's approved counted. Raising demand or changing the units afterward can still leave a day short, and the app then warns everyone.
- Only a stage's own engineers add, move, edit or cancel its shutdowns. The one exception is that a manager can add shutdowns to an empty plant, which is how the example is loaded.
- Only a manager approves, declines, enters demand or changes the units. An approval doesn't follow a job to another unit or to other days.
- A day that has gone by keeps its demand and its approved shutdowns, and no history is edited or removed.

It shows these of the sums, for any schedule that they're given.
- A day's output is the smallest of the stages' working capacities, and the limiting stages are just those that equal it. Stopping a unit never raises output.
- A job's cost is the output without it less the output with it, over its days.
- Every start date in a window is priced. The first suggestion costs the least of those that don't fall below demand, no suggestion falls below it, and there's one whenever such a date exists.

## What's only tested
- Everything on the page, including the schedule that it builds and hands to those sums, the shaded shadows, the totals, and which jobs shelter or clash with which.
- That a valid request or approval is accepted and recorded in the history, and that one from a screen that's out of date is refused.
- Which day is today, signing in, invitations, and that only managers see email addresses. Everyone who is signed in may read the whole plan, so no table is private.
- That a shutdown is filed under its unit's stage. This is checked on every save too.

`stet test --scripts` runs the tests, which need Node 22.15 or later, Chromium and Python 3.9 or later. They include people acting at once, lost replies, crashes, and 1,000 shutdowns through the built server.

## Finding your way
- share/ has the sums, which the server and the page both use. Start with output.stet and cost.stet.
- src/ is the server. state.stet has the saved data and its rules, and access.stet says who may do what. The tests of the screens are here too, since they run against the real server.
- site/ is the page, which starts in site/src/app.stet.

The page uses Stet's look, data table and grid, dialogs, menus, toasts and tooltips. Stet has no chart, so the timeline and the calendar are drawn here. These parts were left out:
- extra/sortable puts rows in order, and can't move a bar along dates.
- extra/zoomable scales a picture, where the timeline has to show other days.
- extra/panes and tabs would hide or squeeze things that are read together.
- combobox isn't needed for the few units in a stage.

## Putting it online
Stet's pages are experimental, and `stet doc KNOWN.pages` lists their known bugs.

For a hosting service, run `stet release --verify --target x86_64-linux-gnu` and then `stet deploy docker`, which adds a Dockerfile and out/backup. Ship everything in out/, and give it these settings. `stet doc DEPLOY BACKUPS` has the rest.
- HOST=0.0.0.0 serves other machines, and PORT is 8080 by default. HOSTS lists the names that people call it by, separated by commas, such as plan.example.com or a router's nas.lan or nas.fritz.box. The server refuses any other, apart from an address or a local name such as localhost.
- STET_BEHIND_PROXY=https says that a proxy in front of it handles TLS. With no proxy, as on a local network, set it to `none`. Passwords and cookies then travel unencrypted.
- DATA is the folder that it saves in, which has to be on a disk that lasts. After the first start, set DATA_THERE=1, so that it won't start empty if that disk is missing. Back it up with `out/backup --from FOLDER --to NEW_FOLDER`, and never with cp.
- ADMIN_EMAIL and ADMIN_PASSWORD add a plant manager. Use an address that's yours, since its mail can reset the password. If no manager can sign in, a new address adds another.
- SMTP is the mail relay's HOST:PORT, and SMTP_LOGIN is user:password@HOST if it needs a login. MAIL_FROM is the sender's address, and SITE_URL is where a mail's links lead.
