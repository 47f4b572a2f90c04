# Reviews

## 2027-01-08, at 6617639 (a second look)

This looked where the review below didn't: older releases' data, mail through a relay, the passing of time, slow connections, accounts, and a large county. It found one bug, which needs data from the first release. No code has changed since that review, so its two bugs are still open.

Every example has a gap of 10 ft, a rate of $185, no minimum, and a pipe of 80 ft with the county line at 40 ft.

### Bugs

**1. A buyer is billed for the seller's repair, if the home was sold under the first release.**
- Input: in a build of 46b87f0, defects are at 36 and 44 ft, and Ann agrees to $740. The crew finish the dig, close the job, and change the pipe's name and email address to Bo's. This release is then started on that data. It's the same if builds of 94de629 and 81a6285 are started on it first.
- Right answer: bill 1 is Ann's, and Bo owes nothing. NOTES.md says that nobody is charged for anything but what they agreed to, and that "a charge stays with the email address that agreed to it, whoever has the pipe later". Neither it nor README.md makes an exception for earlier data. The pipe's own history shows the agreement and the charge before the change of address.
- What it did: it issued bill 1 to bo@example.com, with no warning. His first screen says "You owe $740". Ann has no bills, and is refused bill 1. A bill can't be readdressed, so an admin could only waive it.
- Reach: the same sale made under 94de629 or 81a6285 is billed to Ann. The message of 992df11 says that earlier digs stay with the address that they have then, but that was before there were bills.

### For the owner to decide
Each was seen.

- **A bill's mail can be lost, and only the server's log says so.** With the relay down for four days from a bill's due time, its one reminder was never sent, even two days after the relay came back. When the relay answered "552 mailbox full" for a few seconds, the mail about a new bill wasn't sent afterwards. That's how the server library gives up. No screen tells the crew that mail has failed.
- **An admin can set their own price.** One set the rate to $1, agreed to 37 ft of their own pipe, and set it back. The bill was $37 in place of $6,845. NOTES.md allows it, and logs each change of the rate.
- **Disabling a homeowner leaves their agreement standing.** Ann agrees, and a crew member disables her before the trench opens. She can't sign in to withdraw. The same crew member then finishes the dig, and she's sent a bill that she can't open.
- **The crew can put an agreement's history out of everyone's reach.** Ann has agreed, and the trench is open. The crew remove the defect, and then the pipe. Neither she nor an admin can read its history after that.
- **This release won't start if the first one saved two pipes for one house,** such as "77 Oak St" with and without a no-break space. It says which two, and changes nothing. They have to be mended in the old release, which still starts.

### What was tried
- Data from real builds of three earlier releases, with charges, sales, lapses and withdrawals. Each dig, total and line of history was the same afterwards.
- A mail relay on this machine that defers, refuses or is down, with a kill and restart. Eighty bad addresses didn't hold up a good one, and a booking that had been moved wasn't mailed.
- In Chromium: the dialogs for agreeing, finishing, booking and opening while someone else changes the pipe, also with a save held up or the dialog left for 30 minutes. None saved anything but what it showed.
- Also in Chromium: payments typed 11 ways in three locales, a double press, lost replies, a restart during a payment, an edit over a colleague's sale, a screen left open as a bill comes due, three time zones, and pipes of 1 and 1,000 ft.
- Accounts: joining from a pipe's link, joining when already invited, open tabs after a sale or a demotion, two admins demoting each other at once, and a restart with the first admin disabled.
- A county of 80,000 pipes, where the crew's table took 0.5 s, and a new gap and a restart 4 s each. One dig of 200 defects with the longest notes was agreed and finished.

Backups and damaged data files weren't tried.

## 2027-01-08, at 15defa7 (after the minimum charge)

Two bugs, both in the warning that the crew get before they record a defect. No wrong price, charge or bill was found, and nobody could see or change what isn't theirs.

Every example has a gap of 10 ft, a rate of $185, and a pipe of 80 ft with the county line at 40 ft. The minimum is $900 unless it says otherwise.

### Bugs

**1. A finding can lapse an agreement with no warning to the crew.**
- Input: defects are at 36 and 39 ft. Ann agrees to $900 for 36–40 ft, and the trench is opened. The crew type 45 in "Feet from the house", and then press Record defect. It's the same with one defect at 39 ft and 40 typed.
- Right answer: before they press, the form says "The homeowner's agreement to $900 would lapse." A lapse can't be undone, and the form warns of others. Its test is named "the crew are warned before a finding lapses an agreement, and only then".
- What it did: the form said only "It would be in a dig at 36–46 ft." Recording lapsed the agreement, as it should, since the price falls to $740. The crew were left in an open trench with "With no agreement, dig only the county's feet."

**2. The same form says that an agreement would lapse when it wouldn't.**
- Input: a defect is at 12 ft. Ann agrees to $900, and the trench is opened. The crew type 14, and then press Record defect.
- Right answer: no warning of a lapse. The price is still $900, so by NOTES.md the agreement stands and takes in the new feet. The false warning gives the crew a reason to leave a real defect unrecorded.
- What it did: it said "The homeowner's agreement to $900 would lapse." After recording, the dig was still Agreed, and the history said "The agreement to $900 now covers 12–15 ft, at the same price."

### For the owner to decide
Each was seen, and each is within NOTES.md as it's written.

- **Feet that Ann declined can become agreed without her.** The minimum is $5,000, with defects at 5 and 20 ft. She agrees to the first and declines the second. Findings at 21 and then 12 ft leave her agreed to 5–22 ft, since the first of them clears her "No thanks". In the other order, her agreement lapses. If no day is booked she gets no mail about it.
- **A declined offer isn't made again when its price falls.** Ann declines $900 for 39–40 ft, and a finding at 40 ft makes it $185. With no day booked she gets no mail, and her first screen says "You have nothing to answer, and nothing to pay."
- **Correcting a slip can cost her an agreed price.** She agrees to $900 for 12–13 ft, and the minimum goes up to $1,200. The crew record 14 ft by mistake, and remove it. The dig is as it was, but her agreement has lapsed and the offer is $1,200.
- **Removing a defect or moving the county line can end an agreement in an open trench, and neither screen says so.** She agrees to $185 for 39–40 ft of a dig at 39–41 ft, and the trench opens. Removing the defect at 40 ft, or moving the line to 41 ft, lapses it, and the offer becomes $900. Work that's been done can't then be marked finished unless she agrees again. A gap that would do this is refused.
- **She can be asked for the minimum beside a hole that was just dug.** After 12–13 ft is finished for $900, a finding at 13 ft in the same open trench is another $900. If the crew finish the county's foot of 39–41 ft before she answers, her $185 offer closes, and comes back at $900 with the next finding.
- **An admin whose home is under a second email address can work on it, and waive its bill.** admin@example.com finished the dig for admin+home@example.com, and waived all $900.
- **A buyer can read the seller's name** if the crew put it in a defect's note.

### What was tried
- The built server, for 12,650 random steps on short pipes: findings, removals, answers, new terms, and the job's stages. Each dig, price and agreement, and the total billed, matched a model written from NOTES.md.
- Data from the last release's own build, killed and then opened by this one, with the ticket's case 7.
- A visitor, a neighbor and the crew asking for what isn't theirs; a forged price; odd email addresses and page numbers; the crew re-inviting an admin; four callers finishing one dig, or paying one bill, at once; and a kill and restart.
- In Chromium: 16 ways to type a minimum, a new minimum while the Agree dialog is open or another admin is typing, second pages of the bills and the log, and the bills and a pipe at a phone's width.

The largest inputs weren't run again, since the scripts in test/ have them.
