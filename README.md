# Whose Stretch of Sewer

This is a county's web portal for repairing the sewer pipe between a house and the street. Part of that pipe is the homeowner's, and the rest, from the *county line* on, is the county's.

The county's crew inspect a pipe, and record each defect by its distance from the house. The app groups defects that are closer than the county's *gap* into one dig, and draws the digs to scale. The homeowner is offered the repair of their own feet at the county's *rate* for each foot. A dig that has no county foot costs at least the county's *minimum*. If the homeowner agrees, the crew repair those feet while the trench is open, and finishing the dig issues a bill. If a new finding changes the price first, the agreement *lapses* and the homeowner is asked again. Money changes hands outside the app, and the crew record each payment on its bill.

NOTES.md has the rules in full.

## From an inspection to a paid bill
You need Stet, and Node 22.15 or later. Start the server from this folder:

    ADMIN_EMAIL=admin@example.com ADMIN_PASSWORD=a-long-password stet run --watch

It saves its data in data/, and prints its mail in the terminal. A new county has a gap of 10 ft, a rate of $185 and no minimum.

1. Open http://127.0.0.1:8081, and sign in with that email address and password. An admin can do all that the crew can.
2. Press **Add a pipe**. Enter 12 Elm St, Ann Lee and ann@example.com, with a length of 80 ft and the county line at 40 ft. Press **Add pipe**.
3. Enter 36 in **Feet from the house**, and press **Record defect**. Do the same for 44. The two are less than 10 ft apart, so they make one dig at 36–45 ft. Ann's part is 4 ft × $185 = $740, and the county pays for the other 5 ft.
4. To be Ann, open the same address in a private window, and press **Create an account**. Join as ann@example.com, and then enter the code that's printed in the terminal. Press **See the report**, then **Agree to $740**, and confirm.
5. As the admin again, reload the page, since it stops your first press after someone else has changed the job. Press **Open the trench** and then **Mark 36–45 ft finished**, and confirm each. That issues bill 1, for $740, which is due in 30 days.
6. Press **See bill 1**. Enter 740 as the amount paid and "check 1041" as the reference, and press **Record payment**. The bill is now settled, and Ann's first screen says "You owe nothing."

An admin invites the crew at **People**, and sets the gap, the rate and the minimum at **Gap and rate**.

## What's proved
`stet prove --thorough` proves these of the server, for every input.

**Digs and prices**
- Unrepaired defects that are closer than the gap share a dig, and each is in exactly one. Each foot of a dig belongs to exactly one party.
- A dig's price is its private feet times the rate, or the minimum if that's more and it has no county foot. A pipe's report has that price or the one that was agreed, and its totals add up.
- Finishing a dig repairs its county feet and any that are agreed, and no others. A finished dig never changes, apart from correcting whose it is before its charge is billed.

**Agreements**
- Only a pipe's homeowner can agree, and only to an open offer, for the feet and the price that their page sent back. They can't make a new agreement while they have an overdue bill.
- An agreement keeps the rate and the minimum that it was made at, and doesn't stand once those give its dig another price. A finding can add feet to it only at the same price.
- An agreement whose feet and price are unchanged stands until it's dug, it's withdrawn while no trench is open, or the pipe gets another email address.
- Neither a new gap nor a new email address ends an agreement in an open trench.
- Recording a defect, removing one, or moving the county line without changing the email address lapses exactly the agreements in the forecast that the page warns from.

**Bills**
- Each new charge is just what was agreed. It gets exactly one bill, for that amount, to the email address that agreed.
- A balance is the bill's amount less its unreversed payments and waivers, and never goes below $0. No bill or entry is changed or removed.

**Who can do what**
- Only the crew edit a pipe, record its defects or move its job, and never on a pipe that's under their own email address.
- Only the crew record a payment, and only an admin waives an amount or reverses an entry. Nobody makes an entry on their own bill. Only an admin sets the gap, the rate and the minimum.
- A pipe and its history open only for its homeowner and the crew. A bill opens only for the email address that it's to, and for the crew unless the pipe is now their own.

**Records**
- Each agreement, withdrawal, lapse and charge gets a line in the pipe's history, and each change of the gap, the rate or the minimum gets one in their log. No line is changed or removed, and a pipe whose history has an agreement is never removed.

The proofs trust Stet's store, and its sign-in to say who is calling. They say nothing of a call that panics or never ends, or of what the page draws. Pipes that another release saved aren't proved to be valid, but are checked when the server starts.

## What's only tested
`stet test --thorough --scripts` runs the tests. These rest on tests alone:
- The screens show the right figures and warnings, draw the pipe to scale, and send back the offer that they showed. The tables search, sort and add up the right rows.
- The crew's and the admin's work on a pipe is accepted when it should be, and does what was asked. An offer is shown as open, declined or closed when it should be, and the history has no false lines. A test compares all of that with a plain model.
- Withdrawals are counted rightly for their limit, and each of a job's buttons refuses a screen that's out of date.
- Mail goes to the right people, a bill's one reminder is on time, and accounts and roles work.
- Nothing else that the server sends tells a neighbor about a pipe, or tells a buyer about the seller.
- The right characters count as invisible, and the right spellings as the same street address.
- What earlier releases saved is read rightly, and whoever agreed to each of their charges is found in the history.
- The server copes with people acting at once, lost replies, crashes, a mail relay that's down, 2,000 pipes and 5,000 bills.

Three more rules aren't proved, but are checked on every save. A person is added with their account's email address, no pipe is given a street address that another has, and no two bills share a number.

## Limits
- A pipe is at most 1,000 ft long, with at most 200 unrepaired defects. Its screen goes back through at most 100,000 lines of its history. The crew's tables refuse a search, filter and order that come to over 2,000 bytes.
- Mail that the relay refuses, or that has waited for three days, is given up on. Only the server's log says so.
- Disabling a homeowner leaves their agreements standing, and they can't sign in to withdraw or to read a bill.
- A crew member's own pipe is known by their account's email address alone. If their home is under another address, the app can't stop them from working on it, though its history names them.
- Any admin can demote or disable another, and an admin's gap, rate and minimum apply to their own pipe too.
- The app can't tell a corrected email address from a sale, so a bill to a mistyped address stays there. The crew can still record its payments, and an admin can waive it.
- A buyer can read the seller's name if it's in the crew's notes, or if an earlier release left it on the pipe. Nor does the app check whom an entry's reference names.
- An agreement that's made just as a new gap or email address is saved can end with no warning on that form. That never happens in an open trench, and the homeowner is mailed.
- A street address that's made only of invisible characters can be accepted.
- If a home was sold under the first release (commit 46b87f0), a later release may already have billed the buyer for the seller's repair. That bill stays the buyer's, and the seller gets none. An admin can waive it.
- The server won't start if the first release saved two pipes for one house, as by a no-break space in one's address. Its log gives both pipes' ids, and it changes no rows. To mend that, start a build of the first release on the same data, open /pipes/ID/edit for one of the two, and give it another street address. Then start this release again.

## Reading the code
The server is in src/, the page is in site/, and what both use is in share/.
- Start at share/digs.stet and src/pipe.stet. share/plans.stet says whether an agreement stands.
- Every mutation saves a pipe through src/saving.stet, and src/report.stet turns one into what the page shows.
- Bills are in src/ledger.stet, and src/billing.stet issues them.
- src/access.stet says who may see what. src/rules/ has the rules that every save has to pass, in a file for each subject.
- src/earlier_releases/ upgrades what earlier releases saved, and bills their charges at the next start.
- The page starts in site/src/app.stet, and src/scenes/ tests it as each person.

The page uses Stet's look, data table, dialogs, menus, toasts, tooltips and icons. It leaves out extra/zoomable, since the drawing fits any width and each dig is listed beneath it, and widgets/relative_time, since a record of what was agreed needs exact dates. A bill's entries are a plain list and not a data table, whose pages would leave some off the paper.

## Putting it online
Stet's pages are experimental, and `stet doc KNOWN.pages` lists their known bugs.

For a hosting service, run `stet release --verify --target x86_64-linux-gnu` and then `stet deploy docker`, which adds a Dockerfile and out/backup. Ship everything in out/, and give it these settings. `stet doc DEPLOY BACKUPS` has the rest.
- HOST=0.0.0.0 serves other machines, and PORT is 8080 by default. HOSTS lists the names that people call it by, separated by commas, such as notes.example.com or a router's nas.lan or nas.fritz.box. The server refuses any other, apart from an address or a local name such as localhost.
- STET_BEHIND_PROXY=https says that a proxy in front of it handles TLS. With no proxy, as on a local network, set it to `none`. Passwords and cookies then travel unencrypted.
- DATA is the folder that it saves in, which has to be on a disk that lasts. After the first start, set DATA_THERE=1, so that it won't start empty if that disk is missing. Back it up with `out/backup --from FOLDER --to NEW_FOLDER`, and never with cp.
- ADMIN_EMAIL and ADMIN_PASSWORD add an admin. Use an address that's yours, since its mail can reset the password. If no admin can sign in, a new address adds another.
- SMTP is the mail relay's HOST:PORT, and SMTP_LOGIN is user:password@HOST if it needs a login. MAIL_FROM is the sender's address, and SITE_URL is where a mail's links lead.
