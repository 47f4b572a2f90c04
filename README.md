# Whose Stretch of Sewer

A county portal for the pipe between a house and the street. The crew record each defect by its distance from the house. The app groups nearby defects into digs, draws them to scale, and splits each one where the county's part begins. The homeowner sees what their feet cost, and can agree to have them repaired while the trench is open. They're mailed when something changes, and both sides read the same history. It records charges, but takes no payments.

## Starting it
It needs Stet, and Node 22.15 or later.

    ADMIN_EMAIL=you@example.com ADMIN_PASSWORD=a-long-password stet run --watch

Open http://127.0.0.1:8081 and sign in. Add a pipe under another email address, and record a few defects. To see it as the homeowner, create an account with that address in a private window. Mail, including the code to join, is printed in the terminal. Invite the crew at People, and set the county's figures at Gap and rate. Any admin can demote or disable another.

## What's proved and what's tested
NOTES.md has the rules. `stet prove --thorough` and `stet test --thorough --scripts` check them.

**Proved of the functions that decide,** for every input. That the server gives them the right values, and that the screens show their answers, is only tested.
- Defects closer than the gap share a dig. Each defect is in exactly one, and a dig begins and ends at a defect (share/digs.stet).
- Each foot of a dig belongs to exactly one party (share/feet.stet), and a price is the feet times the rate (share/terms.stet).
- An answer is kept exactly when its feet are still on offer, so no agreement is left on a dig whose private feet now come to another price at the agreed rate (src/answers.stet).
- A dig that's finished includes all of its county feet, and private feet only by an agreement for exactly those. No defect outside it is lost (src/repairs.stet).
- A pipe opens only for the crew and for the account that has its email address, and nobody else can read its history (src/access.stet). The compiler checks that queries have no other way in.

**Proved of every change that the server can make:** only an admin sets the gap and the rate, only the crew add or rename someone else, and no line of history is changed or removed.

**Checked on every save, and not proved** (src/state.stet): only the crew work on a pipe, and never their own; only its homeowner answers; an agreement lapses when its feet change, and otherwise stands; a charge is what was agreed; a finished dig never changes; and an account's email address never changes.

**Only tested:** that a finding which leaves the price alone leaves the agreement too, the totals, the drawing, the crew's table, the mail and the accounts. So are stale screens, people acting at once, lost replies, crashes, and a county of 2,000 pipes.

## Reading the code
Start at share/digs.stet and src/pipe.stet. Every pipe is saved through src/saving.stet, and src/report.stet turns one into what the page shows. The page starts in site/src/app.stet, and src/scenes/ tests it as each person.

It uses Stet's look, data table, dialogs, menus, toasts, tooltips and icons. It leaves out extra/zoomable, since the drawing fits any width and each dig is listed beneath it, and widgets/relative_time, since a record of what was agreed needs exact dates.

## Putting it online
Stet's pages are experimental, and `stet doc KNOWN.pages` lists their known bugs.

For a hosting service, run `stet release --verify --target x86_64-linux-gnu` and then `stet deploy docker`, which adds a Dockerfile and out/backup. Ship everything in out/, and give it these settings. `stet doc DEPLOY BACKUPS` has the rest.
- HOST=0.0.0.0 serves other machines, and PORT is 8080 by default. HOSTS lists the names that people call it by, separated by commas, such as notes.example.com or a router's nas.lan or nas.fritz.box. The server refuses any other, apart from an address or a local name such as localhost.
- STET_BEHIND_PROXY=https says that a proxy in front of it handles TLS. With no proxy, as on a local network, set it to `none`. Passwords and cookies then travel unencrypted.
- DATA is the folder that it saves in, which has to be on a disk that lasts. After the first start, set DATA_THERE=1, so that it won't start empty if that disk is missing. Back it up with `out/backup --from FOLDER --to NEW_FOLDER`, and never with cp.
- ADMIN_EMAIL and ADMIN_PASSWORD add an admin. Use an address that's yours, since its mail can reset the password. If no admin can sign in, a new address adds another.
- SMTP is the mail relay's HOST:PORT, and SMTP_LOGIN is user:password@HOST if it needs a login. MAIL_FROM is the sender's address, and SITE_URL is where a mail's links lead.
