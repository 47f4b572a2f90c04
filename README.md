# Whose Stretch of Sewer

A county portal for the pipe between a house and the street. The crew record each defect by its distance from the house. The app groups nearby defects into digs, draws them to scale, and splits each one where the county's part begins. The homeowner sees what their feet cost, and can agree to have them repaired while the trench is open. A dig that has no county foot costs at least the county's minimum. They're mailed when something changes, and both sides read the same history. Each charge gets a bill, on which the crew record what's been paid. Money changes hands outside the app.

## Starting it
It needs Stet, and Node 22.15 or later.

    ADMIN_EMAIL=you@example.com ADMIN_PASSWORD=a-long-password stet run --watch

Open http://127.0.0.1:8081 and sign in. Add a pipe under another email address, and record a few defects. To see it as the homeowner, create an account with that address in a private window. Mail, including the code to join, is printed in the terminal. Invite the crew at People, and set the county's figures at Gap and rate, which logs each change. Finishing an agreed dig issues a bill, which the crew find at Bills. Any admin can demote or disable another.

A crew member's own pipe is known by their account's email address alone. If their home is under another address, the app can't stop them from working on it, though its history names them.

Charges from before there were bills are billed at the next start, each to the email address that agreed to it. A bill that has already been issued stays as it is, with its charge. So if a home was sold under the first release (46b87f0), and a release before this one billed the buyer for the seller's repair, that bill is still the buyer's, and the seller gets none. An admin can waive it.

## What's proved and what's tested
NOTES.md has the rules. `stet prove --thorough` and `stet test --thorough --scripts` check them.

**Proved of every change that the server can make,** including any that's added later, and checked on every save as well (src/state.stet):
- Apart from correcting whose an unbilled charge is (below), only the crew work on a pipe, and never one that's under their own account's email address. Only they close or reopen an offer, and only the account with the pipe's email address agrees or declines. An admin's gap, rate and minimum do apply to that admin's own pipe.
- A new agreement is to feet that were on offer, at the price that the county's rate and minimum give, and never on a closed offer or a closed job. It keeps that rate and minimum.
- A finding can add feet to an agreement at the same price, unless they're in another offer that's agreed or declined at that moment. A declined offer is forgotten once its feet change, so those can be added later.
- Any other change to an agreement's feet, or to its price by the rate and the minimum that it kept, makes it lapse. Otherwise it stands unchanged until it's dug, it's withdrawn while no trench is open, or the crew give the pipe another email address.
- While a trench is open, neither a new gap nor a new email address ends an agreement there. A finding, a removed defect or a moved county line still can.
- Each change of a job's stage is counted, and the count never goes down, so a job that has moved and come back can be told from one that hasn't.
- A charge is just what was agreed, is saved under the homeowner who agreed, and uses up that agreement. A finished dig never changes, and after one nor does the county line. The one exception is that a charge with no bill yet can go to the address that's found for it in the pipe's history.
- Each new charge gets exactly one bill, for the agreed feet, rate and amount, and to the email address that agreed. There are no other bills. A new one has its pipe's street address, and is due in 30 days. Bills are numbered with no gaps, provided that no two share a number.
- No bill or entry is changed or removed, a balance never goes below $0, and a bill's reminder never comes due a second time.
- An entry on a bill (a payment, a waiver or a reversal) says who made it and when, and a new one has a reference or a reason with a character that counts as visible. Only the crew record a payment, and only an admin waives or reverses. Nobody does either on a bill that's addressed to them, or whose pipe is theirs. Only a payment or a waiver is reversed, and only once.
- The history gets a line when an agreement is made, gains feet, is withdrawn or lapses, and when a dig is finished. The line gives the feet, and any price unless it's a withdrawal. No line is changed or removed, and a pipe whose history has an agreement is never removed.
- A save that changes the gap, the rate or the minimum adds one line to the log, with the time, the admin's email address, and the old and new figures. No other save adds one, and no line is changed or removed.
- Only an admin sets the gap, the rate and the minimum, only the crew add or rename someone else, and a person's email address is never edited.

Those proofs start from pipes whose answers fit their digs (src/rules/valid_pipes.stet). It's proved that a new server starts that way, and that every change keeps it so. Pipes that another release saved are checked when the server starts, and it won't start if one fails.

**Proved of the functions that decide,** for every input:
- Unrepaired defects that are closer than the gap share a dig. Each defect is in exactly one, and a dig begins and ends at a defect (share/digs.stet).
- Each foot of a dig belongs to exactly one party (share/feet.stet), and a dig's price is its private feet times the rate, or the minimum if that's more and it has no county foot (share/terms.stet).
- An offer that isn't agreed is never for less than the minimum on a dig that has no county foot, and is just the feet times the rate on any other (src/report.stet).
- Saving the county's figures changes no bill. Unless the gap changes, it changes no agreement or charge either (src/county.stet).
- A finding lapses an agreement just when it changes the price, or joins the dig to another that's agreed or declined (src/pipe_proofs.stet). That's proved of a copy of the server's steps for a finding, and it's only tested that the server takes them.
- A pipe's report has a forecast, from which the page warns of lapses (share/forecast.stet). When the crew record a defect, remove one, or move the county line and keep the email address, the agreements that lapse are exactly those that the forecast gave just before (src/findings.stet, src/pipes.stet). That the screens ask it about what was typed and show its answer, with no warning where the pipe can't take that change, is only tested.
- Agreeing binds a homeowner to the feet and the price in the offer that their page sent back, and changes none of their other answers. Only an offer that's theirs, up to date and shown as open can be answered. A new agreement to one is refused just when they have an overdue bill or are at the limit on withdrawals, and declining is refused just when it's too late to withdraw (src/offers.stet). Counting withdrawals is only tested.
- An offer says that some of its feet were repaired before just when a finished dig crosses them, and never more feet than it has (src/report.stet). The exact number is only tested.
- A dig can be finished just when the trench is open and some of it is the county's or agreed. The county's feet are dug, agreed feet are dug, and no others are. The other digs keep their defects, their feet and their answers (src/repairs.stet).
- If the crew's screen passes as up to date, the job hasn't moved and the feet to dig haven't changed (src/report.stet). That each of the job's buttons checks this is only tested.
- A pipe's report has each dig once. An unfinished one is split at the county line, and has the price that was agreed, or else the one that the county's rate and minimum give. A finished one has the price that was agreed. Each total is the sum of those digs, apart from what an earlier homeowner was charged (src/report.stet, src/pipes.stet).
- In a report, a finished dig names an earlier homeowner just when it was charged to them and the reader isn't the pipe's homeowner, whatever their role (src/report.stet, src/pipes.stet).
- A balance is the bill's amount less its unreversed payments and waivers. A bill is overdue just when it has a balance and its due time has come, and its reminder is due just when it's overdue and has had none (src/ledger.stet).
- An entry is saved just when its author may make it, their screen had all of the bill's entries, and it's from $0.01 up to the balance or reverses one that stands. It adds just that entry, and changes no other bill (src/entries.stet).
- The overdue bill that's found for a homeowner is their own, and is the one that was due first (src/credit.stet).
- After the catch-up that runs at each start, every charge has a bill (src/billing.stet). Each new one is to the address that's found for its charge in the pipe's history, if one is, and its dig has that address too. A charge that already had a bill is left alone (src/earlier_charges.stet). Finding who agreed in the history, and the order of the bills' numbers, are only tested.
- A bill opens just for the email address that it's to, and for the crew unless the pipe is now their own (src/access.stet). That's so of its page and of a dig's link, and a homeowner's list has only their own (src/bills.stet, src/bill_lists.stet). The right bills are fetched for that list and for the crew's, and the adding up is right. That each list's totals are of just those bills is only tested.
- The query for the log refuses everyone but an admin (src/access.stet).
- A pipe opens only for the crew and for the account that has its email address, and nobody else can read its history (src/access.stet). The compiler checks that queries have no other way in, though that doesn't cover what they look things up by: email and street addresses, bills' numbers, whether a pipe has had an agreement, and the times of withdrawals and reminders. A stranger who asks for its report, details, history or bills is refused just as if it didn't exist (src/privacy.stet).

**Where the proofs stop.** They say nothing of a call that panics or never ends, or of how long a reply takes. They trust Stet's store, and its sign-in to say who is calling. They end at the server's replies, so none covers what the page draws.

**Checked on every save, and not proved:** a person is added with their account's email address, no pipe is given a street address that another has, and no two bills share a number.

**Only tested:**
- That the crew's and the admin's fair requests are accepted and do what was asked, and that the history has its other lines and no false ones. src/scenes/against_model.tests compares those with a plain model.
- Whether an offer that isn't agreed is shown as open, declined or closed.
- That the screens show the report's figures, say "Minimum charge" where they should, and send back the offer that they showed.
- Which characters count as visible, and which spellings are the same address.
- That a long search or a minimum that's out of range is refused, and that an earlier release's pipes are upgraded, with a minimum of $0.
- That the other queries, and refused mutations, tell a neighbor nothing, and that nothing else tells a homeowner the last one's name or address.
- The number of open trenches in a gap's way, the warnings about a new gap or email address, the order of the log, and how long a homeowner is told to wait.
- That a hidden bill's refusal is worded just as a missing one's, that nothing else tells a buyer whether the seller has paid, and that a fraction of a cent is refused.
- The order, search, filter and pages of the bills, the printed page, and that a reminder is sent once and on time.
- The drawing, the homeowner's summary, the crew's table, the mail, and accounts and roles.
- Stale screens, people acting at once, lost replies, crashes, a mail relay that's down, a county of 2,000 pipes, and one of 5,000 bills.

## Reading the code
Start at share/digs.stet and src/pipe.stet. Every pipe is saved through src/saving.stet, and src/report.stet turns one into what the page shows. share/plans.stet says whether an answer stands, for the server and for the page's warnings. Bills are in src/ledger.stet, and src/billing.stet issues them. The page starts in site/src/app.stet, and src/scenes/ tests it as each person.

It uses Stet's look, data table, dialogs, menus, toasts, tooltips and icons. It leaves out extra/zoomable, since the drawing fits any width and each dig is listed beneath it, and widgets/relative_time, since a record of what was agreed needs exact dates. A bill's entries are a plain list and not a data table, whose pages would leave some off the paper.

## Putting it online
Stet's pages are experimental, and `stet doc KNOWN.pages` lists their known bugs.

For a hosting service, run `stet release --verify --target x86_64-linux-gnu` and then `stet deploy docker`, which adds a Dockerfile and out/backup. Ship everything in out/, and give it these settings. `stet doc DEPLOY BACKUPS` has the rest.
- HOST=0.0.0.0 serves other machines, and PORT is 8080 by default. HOSTS lists the names that people call it by, separated by commas, such as notes.example.com or a router's nas.lan or nas.fritz.box. The server refuses any other, apart from an address or a local name such as localhost.
- STET_BEHIND_PROXY=https says that a proxy in front of it handles TLS. With no proxy, as on a local network, set it to `none`. Passwords and cookies then travel unencrypted.
- DATA is the folder that it saves in, which has to be on a disk that lasts. After the first start, set DATA_THERE=1, so that it won't start empty if that disk is missing. Back it up with `out/backup --from FOLDER --to NEW_FOLDER`, and never with cp.
- ADMIN_EMAIL and ADMIN_PASSWORD add an admin. Use an address that's yours, since its mail can reset the password. If no admin can sign in, a new address adds another.
- SMTP is the mail relay's HOST:PORT, and SMTP_LOGIN is user:password@HOST if it needs a login. MAIL_FROM is the sender's address, and SITE_URL is where a mail's links lead.
