# Notes

## Open questions
Each has the answer that the app gives today.

- **Should U+2800 count as a space when it's typed in place of one?** No. It's invisible, so it's left out, and "77", U+2800, "Oak St" is the same address as "77Oak St". It's drawn as a blank, though, so that can look like a second pipe for "77 Oak St".

## Rules that must always hold

### Who may see and do what
- A visitor sees no pipe. Anyone may join, by a code that's mailed to them.
- A **homeowner** sees only their own pipes, which are those recorded under their email address.
- A pipe never tells its homeowner who had it before, even if they're on the crew.
- Only a pipe's homeowner can agree to a repair or decline it. Nobody can do that for them.
- The **crew** see every pipe. They can invite and disable homeowners. Only they add pipes, record defects, open trenches and finish digs.
- Nobody does the crew's work on a pipe that's under their own email address. There, they're a homeowner like any other.
- An **admin** can do all that the crew can. Only an admin sets the gap, the rate and the minimum, reads their log, or gives roles.

### Digs
- Unrepaired defects that are closer together than the county's gap always share a dig.
- Every unrepaired defect is in exactly one dig, and no dig is longer than its defects call for.
- Every dug foot belongs to exactly one party: the homeowner before the county line, and the county from there on.
- Finishing a dig repairs its county feet and any that are agreed, and leaves the other digs and their answers alone.
- A finished dig never changes, and the county line can't move once there is one. The one exception is that a charge with no bill yet is put under the email address that agreed to it.

### Money
- A homeowner agrees only to the feet and the price that they were shown, and only while that offer is open.
- An agreement lapses if a new finding changes its price. It stands if the finding leaves the price alone, unless that would have it take over feet that the homeowner has answered for separately.
- Before the crew record a defect, remove one or move the county line, a screen that's up to date warns of exactly the agreements that will lapse.
- An open offer on a dig that has no county foot is never for less than the minimum, and the minimum never raises an offer on any other dig.
- Setting a new minimum ends no agreement, and changes the price of no agreement, charge or bill.
- While a trench is open, neither a new gap nor a new email address ends an agreement there.
- Nobody is charged for a county foot, or for anything but what they agreed to. A charge stays with the email address that agreed to it, whoever has the pipe later.
- A pipe's history is only ever added to. Each agreement, withdrawal, lapse and charge gets a line in it.
- Once anyone has agreed to a repair on a pipe, its history can always be read by those who may see that pipe. So that pipe is never removed, however the agreement ended.
- Every change of the gap, the rate or the minimum has its line in the log, and no line is ever changed or removed.

### Bills
- Every charge has exactly one bill, for that amount and to that address, and there are no other bills. They're numbered from 1 across the county, with no gaps.
- Every bill that's issued goes to the email address that agreed to its charge, whichever release saved that. A bill that has already been issued stays as it is, with its charge.
- A balance is the bill's amount less its unreversed payments and waivers, and is never below $0. No bill or entry is ever changed or removed.
- Only the crew record a payment, and only an admin waives an amount or reverses an entry. Nobody makes an entry on a bill that's addressed to themselves, or that they may not see.
- A homeowner sees only their own bills, and no bill tells anyone who had their pipe before. The crew see every bill, apart from other people's on a pipe that's now their own. A bill that someone may not see is refused as if it didn't exist, and is in none of their totals.

## Other rules

### Pipes and digs
- Distances are whole feet from the house, and a defect takes up the foot that begins at its distance. A dig runs from its first defect through its last, so defects at 36 and 44 ft make a dig of 9 ft. No working room is charged for.
- Defects that are exactly the gap apart get separate digs. The foot that begins at the county line is the county's.
- Only unrepaired defects are grouped, so a new one doesn't join a finished dig that's within the gap.
- A pipe is at most 1,000 ft long, with at most 200 unrepaired defects.
- Each address has one pipe. Capitals, the kind and number of spaces between words, and invisible characters don't make an address different.
- The invisible characters, here and in an entry's reference or reason, are those that Unicode calls default ignorable, the control characters and U+2800. Tabs and line breaks count as spaces.
- Two pipes that an earlier release saved for one house, by U+2800 or a control character, both stay. Either can be worked on and edited, but its address can only be changed to one that no other pipe has.
- A pipe's screen goes back through at most 100,000 lines of its history.
- The crew's table refuses a search, filter and order that come to over 2,000 bytes.
- A pipe can only be removed if it has no defects and no finished digs, and nobody has ever agreed to a repair on it. An agreement is given as the reason before the other two. Pipes that earlier releases removed stay gone.
- A crew member's own pipe is known by their account's email address alone.

### The gap, the rate and the minimum
- A new county starts with a gap of 10 ft and a rate of $185 a foot. The gap can be 2 to 100 ft, and the rate $1 to $10,000.
- The minimum is in whole cents from $0 to $10,000. It starts at $0, which is also what agreements and lines of the log from before there was one have.
- A dig that has no county foot costs its feet times the rate, or the minimum if that's more. That's for each dig. A dig that has any county foot is priced by the foot. County feet that are already repaired don't count.
- Where the minimum is more than the feet come to, the dig's card and its bill say "Minimum charge" with the amount. "How this works" gives the minimum while it's above $0.
- An admin may set terms that reach their own pipe.
- Each save that changes any of the three adds one line to the log: when, the admin's email address, and the old and new figures. A refused or unchanged save adds none. Gap and rate shows the log, newest first. It has no changes from before it was kept.
- A gap that would end an agreement in an open trench is refused, along with any new rate or minimum. The screen says how many open trenches are in the way, both before Save is pressed and after. A pipe counts as one trench.
- An agreement keeps the rate and the minimum that the county had when it was made, whatever those become. They're what decide whether its price has changed.
- The forms' warnings about a new gap and a new email address follow other people's changes, but Save isn't refused if one has just changed. So an agreement that's made as Save is pressed can end with no warning. That never happens in an open trench, and the homeowner is mailed.

### Offers and answers
- A homeowner may agree as soon as a dig is drawn, and until the crew finish it. The repair is made while the trench is open.
- A dig that's wholly on the private side is offered too, until the crew close the job.
- A dig that crosses a finished one is priced for all its private feet. Until it's finished, its card tells the homeowner and the crew how many of those were repaired before, counting each foot once.
- If a finding adds private feet to a dig and leaves it at the minimum, its agreement covers those too. The homeowner is told when they agree that this can happen, and the history says when it does. It lapses instead if the finding joins it to feet that were agreed or declined separately.
- An agreement lapses when its dig loses its last county foot, if that would raise it to the minimum that it kept. The homeowner is asked again.
- Whatever else changes an agreement's feet or its price makes it lapse too: a defect that's removed, a county line that's moved, or a new gap. The price can change with the same feet, when the dig gains its first county foot or loses its last. A declined or closed offer goes by its feet alone. A lapsed agreement never comes back by itself.
- The crew's warning is "The homeowner's agreement to $900 would lapse.", once for each agreement, with its agreed price, at every stage of the job. It follows other people's changes, and refuses nothing. An edit that also changes the email address has just its own warning. There's none for a defect or a county line that the pipe has no room for, or for a line that can't move any more.
- A homeowner can withdraw an agreement until the trench opens. After that the crew may already have done the work.
- While a pipe's homeowner has 10 or more withdrawals on it that are under 24 hours old, a new agreement there is refused, and they're told how long to wait. Their own withdrawals still count if the pipe leaves them and comes back. Lapses don't count. The limit never stops a withdrawal or a decline, and touches no standing agreement.
- While someone has an overdue bill, their new agreements are refused on every pipe. The refusal names the overdue bill that was due first, or the lowest number of those, and comes before the limit on withdrawals. Their open offers say so beforehand, to them alone. This never stops a withdrawal or a decline, and touches no standing agreement.

### A new homeowner
- A new email address means a new homeowner, and clears the pipe's answers. The whole edit is refused while the pipe has an agreement and its trench is open, and the crew are told to finish the agreed digs or book another day first.
- Otherwise the form says, before saving, how much in agreements will end and how much in charges stays with the earlier address.
- If an agreement ends that way, the earlier address gets one mail saying so. It has no street address, price, link or word of who has the pipe now.
- If the crew change the email address and leave the name, its homeowner sees "Homeowner" there until the name is changed, even if the new address only corrected a typo. The app can't tell whether the crew's notes or an entry's reference name anyone, or a name that was left on a pipe before this rule.
- An earlier homeowner keeps their bills, and sees nothing else of the pipe unless they're on the crew.
- Someone on the crew who has sold their home is crew there like any other, and sees all its bills, even those from before they had it.
- A bill stays with the address that agreed, even if that was mistyped, since the app can't tell a correction from a sale. The crew can still record its payments, and an admin can waive it.
- The new homeowner sees the earlier digs and history. An earlier homeowner's charge is marked as that, and is left out of the totals and the crew's table. On that dig the crew see the address that was charged, unless the pipe is their own.

### The job
- A pipe's job goes from inspected, to booked, to an open trench, to closed. Booking is optional, and booking again puts off an open trench.
- Booking, opening, closing and reopening are refused as out of date if the job has moved since the crew's screen was drawn, even if it has moved back. Booking the same day again is a move, and so is a reopening by a new finding or a moved county line. They're also refused if the feet to dig have changed, as when an agreement is withdrawn. The crew are told so, and have to press again.
- Finishing checks only its own dig, so it isn't refused because the job has moved and come back.
- A trench can only be opened if there are county feet or agreed feet to dig. A dig can only be finished while the trench is open. A job can only be closed once the county's digs and the agreed ones are finished.
- Closing a job ends its offers. The crew can reopen it, and so does a new finding or a moved county line. Its offers then start afresh.
- Finishing a dig with no agreement repairs just the county's feet. The private defects stay on the drawing, and their offer is closed until there's a new finding, their feet change, the job is reopened or the pipe goes to someone else.
- A dig day can't be in the past, or over a year away. The app doesn't know the county's time zone, so a day has passed once it's over everywhere.
- Homeowners are mailed when their pipe is added, a day is booked, a defect is found after that, the trench opens, an agreement lapses, a dig is finished, or the job is closed or reopened. The mail has a link, and no street address or price. If the job moves on while mail about its stage is still waiting to be sent, that mail is dropped.

### Bills and entries
- Finishing a dig with a charge issues its bill. That keeps the street address, the private feet, the agreed rate and the amount as they were then.
- A bill is due exactly 30 days (720 hours) after it's issued, and is overdue from that moment while it has a balance. At $0 it's settled. Its due date never moves.
- A payment or a waiver is in whole cents, from $0.01 up to the balance. Either can be reversed, whole and only once. A reversal can't be.
- Each entry records when and who, and needs a reference or a reason of up to 100 characters. One that has only spaces or invisible characters is blank, though any that's already saved stays and counts. The homeowner can read all of that.
- An entry is refused as out of date if the bill has had any since that screen was drawn, even if its balance is the same again. Entries leave the pipe's charges and history alone.
- Anyone who has bills, even on the crew, has them on their first screen, with what they owe and how much is overdue. A finished dig links to its bill for those who may see it.
- In both lists of bills, a bill's number looks like a link, and opens it.
- The crew's Bills screen is in pages, by due date and then by number. Its totals are of every bill that the reader may see, whatever the search or the filter. Reversed entries count for nothing.
- Each word of a search there has to be the bill's whole number, with or without a #, or part of its street address as issued or of its email address. "Bill 12" and "Bill #12" find that bill too. The limit on a search's length is the same as for pipes.
- Charges from before there were bills get theirs at the first start that can issue them, in the order that they were finished, and with no mail. They're due 30 days from that start, and have the street address that the pipe has then. Each goes to the account that made its agreement, by the pipe's history. If the pipe has been sold since, it shows the charge as an earlier homeowner's.

### Mail about bills
- A finished dig's one mail says if there's a bill, and then links to that in place of the pipe. Each entry sends one mail.
- A bill gets one reminder, within an hour of first becoming overdue, or of the next start if the server was down. A reversal can be what first makes it overdue. If the bill is settled while its reminder is still waiting to be sent, that's dropped for good.
- Mail about a bill goes to the bill's address, even after a sale. It links to the bill, and has no street address or amount.
