# Notes

There are no open questions about the spec. README.md has the app's limits.

## Rules that must always hold

### Who may see and do what
- A visitor sees no pipe. Anyone may join, by a code that's mailed to them.
- A **homeowner** sees only their own pipes and bills, which are those under their email address. Only they can agree to a repair on their pipe or decline it.
- The **crew** see every pipe, and every bill apart from other people's on a pipe that's now their own. They can invite and disable homeowners. Only they add pipes, record defects, open trenches, finish digs and record payments.
- An **admin** can do all that the crew can. Only an admin sets the gap, the rate and the minimum, reads their log, gives roles, waives an amount or reverses an entry.
- Nobody does the crew's work on a pipe that's under their own email address, or makes an entry on a bill that's addressed to them or that they may not see.
- Neither a pipe nor a bill tells a homeowner who had their pipe before, even if they're on the crew.
- A bill that someone may not see is refused as if it didn't exist, and is in none of their totals.

### Digs
- Unrepaired defects that are closer together than the county's gap always share a dig. Each is in exactly one, and no dig is longer than its defects call for.
- Every dug foot belongs to exactly one party: the homeowner before the county line, and the county from there on.
- Finishing a dig repairs its county feet and any that are agreed, and leaves the other digs and their answers alone.
- A finished dig never changes, apart from correcting whose it is before its charge is billed. The county line can't move once there is one.

### Agreements
- A homeowner agrees only to the feet and the price that they were shown, and only while that offer is open.
- An open offer on a dig that has no county foot is never for less than the minimum, and the minimum never raises an offer on any other dig.
- An agreement keeps the rate and the minimum that the county had when it was made. So a new rate or minimum ends no agreement, and changes the price of no agreement, charge or bill.
- An agreement lapses just when a finding, a removed defect, a moved county line or a new gap changes its feet, or its price by the rate and the minimum that it kept. The price can change with the same feet, when the dig gains its first county foot or loses its last. The one exception is a finding that adds feet at the same price, which the agreement then covers, unless some of them are in another offer that's agreed or declined at that moment. A lapsed agreement never comes back by itself, and the homeowner is asked again.
- Before the crew record a defect, remove one or move the county line, a screen that's up to date warns of exactly the agreements that will lapse, at every stage of the job. For each it says "The homeowner's agreement to $900 would lapse.", with the agreed price. The warning follows other people's changes, and refuses nothing. There's none for a defect or a line that the pipe can't take, and an edit that also changes the email address has just its own warning.
- While a trench is open, neither a new gap nor a new email address ends an agreement there.

### Charges and bills
- Nobody is charged for a county foot, or for anything but what they agreed to.
- Every charge has exactly one bill, for that amount, and there are no other bills. They're numbered from 1 across the county, with no gaps.
- A charge and its bill go to the email address that agreed, whichever release saved that, and stay there whoever has the pipe later. A bill that has been issued is never readdressed, and nor is its charge.
- A balance is the bill's amount less its unreversed payments and waivers, and is never below $0. No bill or entry is ever changed or removed.

### Records
- A pipe's history is only ever added to. Each agreement, withdrawal, lapse and charge gets a line in it, and so does an agreement that gains feet.
- A pipe is never removed once anyone has agreed to a repair on it, however that ended, so those who may see the pipe can always read that history. Nor is one that has defects or finished digs. If both apply, the crew are told of the agreement.
- Each save that changes the gap, the rate or the minimum adds one line to their log: when, the admin's email address, and the old and new figures. A refused or unchanged save adds none, and no line is ever changed or removed.

## Other rules

### Pipes and digs
- Distances are whole feet from the house, and a defect takes up the foot that begins at its distance. A dig runs from its first defect through its last, so defects at 36 and 44 ft make a dig of 9 ft. No working room is charged for.
- Defects that are exactly the gap apart get separate digs. The foot that begins at the county line is the county's.
- Only unrepaired defects are grouped, so a new one doesn't join a finished dig that's within the gap.
- Each street address has one pipe. Capitals, the kind and number of spaces between words, and invisible characters don't make an address different. U+2800 is invisible, and isn't a space even though it's drawn as a blank. So "77", U+2800, "Oak St" is the same address as "77Oak St", and not as "77 Oak St".
- The invisible characters, in an address and in an entry's reference or reason, are those that Unicode calls default ignorable, the control characters and U+2800. Tabs and line breaks count as spaces.
- Two pipes that an earlier release saved for one house, by U+2800 or a control character, both stay. Either can be worked on and edited, but its address can only be changed to one that no other pipe has.

### The gap, the rate and the minimum
- The gap can be 2 to 100 ft, the rate $1 to $10,000, and the minimum $0 to $10,000, in whole cents.
- Agreements and lines of the log from before there was a minimum have one of $0.
- The minimum is for each dig, and county feet that are already repaired don't count as the dig's.
- Where the minimum is more than the feet come to, the dig's card and its bill say "Minimum charge" with the amount. "How this works" gives the minimum while it's above $0.
- Gap and rate shows the log, newest first.
- A gap that would end an agreement in an open trench is refused, along with any new rate or minimum. The screen says how many open trenches are in the way, both before Save is pressed and after. A pipe counts as one trench.
- The forms' warnings about a new gap and a new email address follow other people's changes, but Save isn't refused if one has just changed.

### Offers and answers
- A homeowner may agree as soon as a dig is drawn, and until the crew finish it. A dig that's wholly on the private side is offered too, until the crew close the job.
- A homeowner who agrees to the minimum is told that a finding can add feet at the same price.
- A declined or closed offer goes by its feet alone. It stays so at a new price, and is forgotten once its feet change.
- A dig that crosses a finished one is priced for all its private feet. Until it's finished, its card tells the homeowner and the crew how many of those were repaired before, counting each foot once.
- A homeowner can withdraw an agreement until the trench opens. After that the crew may already have done the work.
- While a pipe's homeowner has 10 or more withdrawals on it that are under 24 hours old, a new agreement there is refused, and they're told how long to wait. Their own withdrawals still count if the pipe leaves them and comes back. Lapses don't count.
- While someone has an overdue bill, their new agreements are refused on every pipe. The refusal names the overdue bill that was due first, or the lowest number of those, and comes before the limit on withdrawals. Their open offers say so beforehand, to them alone.
- Neither of those two refusals stops a withdrawal or a decline, or touches a standing agreement.

### A new homeowner
- A new email address means a new homeowner, and clears the pipe's answers. The whole edit is refused while the pipe has an agreement and its trench is open, and the crew are told to finish the agreed digs or book another day first.
- Otherwise the form says, before saving, how much in agreements will end and how much in charges stays with the earlier address.
- If the crew change the email address and leave the name, its homeowner sees "Homeowner" there until the name is changed, even if the new address only corrected a typo.
- An earlier homeowner keeps their bills, and sees nothing else of the pipe. If they're on the crew, they're crew there like any other, and see all its bills.
- The new homeowner sees the earlier digs and history. An earlier homeowner's charge is marked as that, and is left out of the totals and the crew's table. On that dig the crew see the address that was charged, unless the pipe is their own.

### The job
- A pipe's job goes from inspected, to booked, to an open trench, to closed. Booking is optional, and booking again puts off an open trench.
- Booking, opening, closing and reopening are refused as out of date if the job has moved since the crew's screen was drawn, even if it has moved back. Booking the same day again is a move, and so is a reopening by a new finding or a moved county line. They're also refused if the feet to dig have changed, as when an agreement is withdrawn. The crew are told so, and have to press again. Finishing checks only its own dig.
- A trench can only be opened if there are county feet or agreed feet to dig. A dig can only be finished while the trench is open. A job can only be closed once the county's digs and the agreed ones are finished.
- Closing a job ends its offers. The crew can reopen it, and so does a new finding or a moved county line. Its offers then start afresh.
- If a dig is finished with no agreement, its private defects stay on the drawing. Their offer is closed until there's a new finding, their feet change, the job is reopened or the pipe goes to someone else.
- A dig day can't be in the past, or over a year away. The app doesn't know the county's time zone, so a day has passed once it's over everywhere.

### Bills and entries
- Finishing a dig with a charge issues its bill. That keeps the street address, the private feet, the agreed rate and the amount as they were then.
- A bill is due exactly 30 days (720 hours) after it's issued, and is overdue from that moment while it has a balance. At $0 it's settled.
- A payment or a waiver is in whole cents, from $0.01 up to the balance. Either can be reversed, whole and only once. A reversal can't be.
- Each entry records when and who, and needs a reference or a reason of up to 100 characters. One that has only spaces or invisible characters is blank, though any that's already saved stays and counts. The homeowner can read all of that.
- An entry is refused as out of date if the bill has had any since that screen was drawn, even if its balance is the same again. Entries leave the pipe's charges and history alone.
- Anyone who has bills, even on the crew, has them on their first screen, with what they owe and how much is overdue. A finished dig links to its bill for those who may see it. In both lists of bills, a bill's number is a link that opens it.
- The crew's Bills screen is in pages, by due date and then by number. Its totals are of every bill that the reader may see, whatever the search or the filter. Reversed entries count for nothing.
- Each word of a search there has to be the bill's whole number, with or without a #, or part of its street address as issued or of its email address. "Bill 12" and "Bill #12" find that bill too.
- Charges from before there were bills get theirs at the first start that can issue them, in the order that they were finished, and with no mail. They're due 30 days from that start, and have the street address that the pipe has then. Who agreed is found in the pipe's history.

### Mail
- No mail has a street address, a price or an amount.
- Homeowners are mailed a link to their pipe when it's added, a day is booked, a defect is found after that, the trench opens, an agreement lapses, a dig is finished, or the job is closed or reopened. If the job moves on while mail about its stage is still waiting to be sent, that mail is dropped.
- If a new email address ends an agreement, the earlier address gets one mail saying so. It has no link, and no word of who has the pipe now.
- A finished dig's one mail says if there's a bill, and each entry sends one mail. Mail about a bill links to that in place of the pipe, and goes to the bill's address, even after a sale.
- A bill gets one reminder, within an hour of first becoming overdue, or of the next start if the server was down. A reversal can be what first makes it overdue. If the bill is settled while its reminder is still waiting to be sent, that's dropped for good.
