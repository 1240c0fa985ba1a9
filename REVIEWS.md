# Reviews

Two of the bugs below are still open: the first review's second and third. The others are fixed. Of the questions, an overdue unit's risk and a disabled manager's invitations now have rules in NOTES.md, and the owner has settled the rest as the program stands.

## 9 January 2027, of c7387b8

I found three bugs, none of them in the sums, the rule on demand or who may do what. The cases below use the plant of TICKET.md, on 1 March 2027, with a demand of 70.

### Bugs, worst first

**1. A correction in the Demand table is lost, with no warning, while the first figure is still being saved.**
- Input: the connection is slow, or drops for a few seconds. The manager types 7 by mistake for 2 March and presses Enter. They go back up to that cell, type 70 and press Enter.
- Right answer: the demand is 70, which was typed last, or else the manager is told that it wasn't saved. Approvals are judged by this figure.
- What it did: the cell showed 70 after both entries, and then turned to 7. The server has 7, and no message was shown. A correction to 80 is lost too, though with the untrue message "Someone has just changed the demand for Tue 2 Mar 2027. Look again."
- Seen in Chromium on the built server, with replies 1 s late and with a 3 s outage, and in a scene with `:late_reply(3s)`. It didn't happen with replies 0.4 s late.

**2. Approve is stopped twice for one rise in cost, if the screen was out of date.**
- Input: Train 1 is approved for 3–5 March, and Pump A is requested for the same days, so its card says "Costs no water". The manager presses Approve, and Train 1's job is moved or canceled before the press arrives. That's rightly refused, with "This would now cost 60 m³. Look again." The card now says "Costs 60 m³", and the manager presses again.
- Right answer: it's approved. NOTES.md says that an approval is "stopped once", and nothing has changed since the refusal.
- What it did: it refused again in the same words, and approved on the third press.
- Seen in Chromium on the built server with a brief outage, and in a scene with `:late_request(1s)`.

**3. Two units can be shown under the same name.**
- Input: add a unit to Intake called `Pump  A`, with two spaces. A no-break space or a trailing zero-width space, as pasted text may have, is accepted too.
- Right answer: "There's already a unit called Pump A.", as for `pump a` or a leading or trailing space. NOTES.md says that no two units have the same name.
- What it did: it added the unit. The overview has two lanes that read "Pump A", and the planner offers "Pump A" twice.

### For the owner to decide

Each of these follows the rules as they're written, and could still hurt someone.

- **An overdue unit counts as working from tomorrow.** Pump A was expected down through 2 March, and is still down on the 5th. Pump B's request for 6–8 March says "Demand is met", counts as ready, and is approved in one go. Neither its card nor the list mentions Pump A. On 6 March the plant makes 40. Should such a request carry a warning, or be left off the list?
- **A ready list can lose more than the total that it showed.** Intake has five pumps of 40. Pumps A and B are listed for 3–12 March, at 0 m³ together. While the list is open, another manager approves Pump C for those days. Each is still free by itself, so the message is just "2 requests were approved.", and 200 m³ is lost. Should the total be compared too?
- **A real breakdown can be refused because of an overrun that hasn't started.** Pump A is approved for 1–10 March, an overrun is reported through the 15th, and the job is ended early on the 3rd. Pump A then counts as working on 4–10 March, and Pump B can be approved for those days. A breakdown on the 5th is refused until the overrun is taken back. You've settled that the overrun is the unit's one open breakdown. Should ending the job early warn of it?
- **A shutdown can be erased on its first day.** Pump A is approved for 1–3 March, and the approval is withdrawn at 23:00 on the 1st. That day then shows no loss for good, even if the pump was stopped all day.
- **Pasted dates are ignored.** Two columns, of 10 and 11 March and their figures, were pasted on the row for 2 March. The figures were saved for 2 and 3 March, with only "Changed 2 cells. 2 cells can't be edited." Should that be refused?
- **Setting the server's clock back reopens a day,** as README.md says. A job that had begun could then be canceled, which erased its first day.

The open question in NOTES.md, on ready requests that don't fit together, works as it's described there.

### What I tried that held

- 20 drawn plants in Chromium, against a separate model: each card's cost, verdict, saving and "Better dates", the ready list, its total, what it approved, and the overview's figures.
- A stranger and an engineer on the manager's calls, inviting an address that has an account, and restarts after a kill, with ADMIN_EMAIL naming a demoted, an invited and a new person.
- Eight clashing lists at once, each with every request in it twice. Each approval was recorded once.
- The list open across midnight, a double click on "Dismiss" above an Approve button, two engineers editing one job, two managers editing one cell, and a unit removed under an open report.
- Markup and Arabic in titles, the years 1 and 9999, the plan's last day, odd addresses, and odd figures, typed and pasted.
- 200 overlapping requests on 60 units. With jobs of up to 14 days, Approvals opened in 0.4 s and the list took 0.3 s. With jobs of 45 to 90 days, all in one half year, those were 4.2 s and 3.7 s.

### What's called proved

In a scratch copy I made five slips at once, and `stet prove` still passed. A resize kept the old capacity, a new unit went to the wrong stage, an out-of-date edit of a job was accepted, a decline saved another reason, and a cell of the Demand table saved 0. The program does none of these, but README.md called most of them proved.

## 9 January 2027, a second review, of d1c5d53

I looked where the review above didn't, and found two more bugs, both in what a screen shows. The code hasn't changed since that review, and I didn't try its three again. The cases use the plant of TICKET.md with a demand of 70, unless they say otherwise.

### Bugs, worst first

**1. The Demand table says that cells were changed when nothing was saved.**
- Input: the manager pastes a column of three cells, `90`, an empty one and `95`, on days whose demand is 70.
- Right answer: the paste is refused, and the screen says that none of it was saved. Approvals are judged by these figures, so the manager has to know which are in force.
- What it did: it saved nothing, and wrote "Changed 3 cells" under the table. The only other message was "Demand can be changed, but not cleared.", which reads as if just the empty cell was skipped. After that's dismissed, "Changed 3 cells" stays, and all three days still have 70.
- A column with a heading or a figure such as `92.5` in it shows "Changed 3 cells" beside "Nothing was changed." Pressing Delete on a cell shows "Changed 1 cell".
- Seen in Chromium on the built server, with a good connection.

**2. The overview doesn't say which lane is which unit, if their names are of an ordinary length.**
- Input: name the units "Seawater intake pump 1" to "4", "Dual media filter bank 1" to "5" and "Reverse osmosis train 1" to "6". Those have 22 to 24 characters, and 40 are allowed. Approve a job on train 2, and open the overview.
- Right answer: each lane can be told from the others, since the lane is all that says which unit a bar is on.
- What it did: four lanes read "Seawater intake …", five "Dual media filter…" and six "Reverse osmosi…". The label has no tooltip, and the bar's tooltip doesn't name the unit. The planner's Unit box also reads "Seawater intake…" until it's opened, and nothing else on that form names the chosen unit.
- Seen in Chromium on the built server, in a window 1,400 pixels wide. The labels get no more room at 2,560.

### For the owner to decide

- **A disabled manager's invitations still work.** A manager invites another address as a manager, and is then disabled. The link still made a manager's account, so someone who has left could come back that way within the week. People does list the invitation. Should disabling someone withdraw those that they sent?
- **A unit that has ever been maintained can't be removed.** Pump A's job of 2–3 March is done. On the 11th, removing the pump is refused with "Pump A has shutdowns in the plan", while Shutdowns says "No shutdowns are planned." A done job can't be canceled, so that's for good. NOTES.md has this rule. Should done jobs stop counting, as closed breakdowns do?
- **A refused figure is easy to miss when typing down the Demand table.** Type 81, 82.5, 83 and 84, each with Enter. The refusal of 82.5 doesn't name its day, and goes away by itself when 83 is entered. That day keeps 70. Should the message stay until it's dismissed?
- **Lengthening a job doesn't name the jobs that lose its shadow meanwhile.** Train 1 is approved for 10–12 March, and Pump A for 10–11 March at no cost. Making Train 1's job a day longer warns that it gives up its approval, but has no "These would lose its shadow". Pump A's job then costs 40 m³, unless Train 1's is approved again. Should it be named?
- **A late "Back in service" overstates the loss for good.** Pump A is expected down for 1–3 March, and is back on time, but the engineer only says so on the 8th. "Lost to breakdowns" is then 160 m³ and not 60, and nobody can correct it. That follows from rules 6 and 9. Is it what you want?

### What I tried that held

- Double clicks and a held Enter on a card's Approve button, and the browser's Back under an open question, after a request and after signing out.
- A colleague moving a job under an open form, online and offline, and a unit removed or a role changed under the planner.
- The Demand table with a cell selected or half typed at midnight, and runs of entries on a slow or dropped connection, leaving the screen before they were saved. The planner left open for two nights.
- Inviting again, withdrawing and disabling, with the old links, and 60 invitations in a row. Mail queued while the relay was down arrived after a kill and a restart, and two bad addresses didn't hold up the good ones.
- A second server on the same folder, which is refused. A data file cut in half or emptied stops the server, and one cut in its last entry loses that entry and says so in the log.
- Searching, filtering and sorting Shutdowns, odd figures in the forms, made-up page addresses, and a browser in other time zones.
- 5,000 jobs on 60 units, nearly all approved. Shutdowns opened in 3.2 s, and the overview, Approvals, Demand, a job and its form in a second or less.
