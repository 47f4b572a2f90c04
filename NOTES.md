# Notes

## Open questions
The brief leaves these open. Each has the answer that the app gives today.

- **Does "while the county's trench is open" say when to agree, or when the repair is made?** The repair. A homeowner may agree as soon as a dig is drawn, and until the crew finishes it.
- **Is a dig that's wholly on the private side offered too?** Yes, at the same rate, until the crew closes the job.
- **Does a new defect join a finished dig that's within the gap?** No. That hole has been filled, so only unrepaired defects are grouped.
- **Does an agreement lapse when the county changes its rate?** No. It keeps the rate that was agreed.
- **May an admin who has a pipe set the gap and the rate?** Yes, as they're the whole county's. So that admin can set the rate to $1, agree, and set it back, or escape an agreement in an open trench by changing the gap and changing it back. A new rate leaves no line in any history. The alternatives are a log of the terms, or a second admin's approval.
- **How is a crew member's own pipe known?** Only by their account's email address. If their pipe is under a personal address, they can do the crew's work on it, such as moving its county line to 0 ft. The history names them.
- **Is a new email address a sale or a correction?** The app can't tell, and treats it as a sale. It ends any agreement, even in an open trench, and the earlier address isn't mailed. Charges stay with the earlier address, which is saved but not shown to anyone. The alternative is for the crew to say which it is.
- **Who pays if repaired feet are dug again?** The homeowner, if they agree again. A new dig that crosses a finished one is priced for all of its private feet.
- **How often may a homeowner change their answer?** There's no limit. Each change adds a line of history for good, so a script could fill the server's memory over hours or days, unless the crew disable that account. The alternative is a daily limit on agreeing.
- **How long is a dig?** Distances are whole feet from the house, and a defect takes up the foot that begins at its distance. A dig runs from its first defect through its last, so defects at 36 and 44 ft make a dig of 9 ft. No working room is charged for.

## Rules that must always hold

### Who may see and do what
- A visitor sees no pipe. Anyone may join, by a code that's mailed to them.
- A **homeowner** sees only their own pipes, which are those recorded under their email address.
- Only a pipe's homeowner can agree to a repair or decline it. Nobody can do that for them.
- The **crew** see every pipe. They can invite and disable homeowners. Only they add pipes, record defects, open trenches and finish digs.
- Nobody does the crew's work on a pipe that's under their own email address. There, they're a homeowner like any other.
- An **admin** can do all that the crew can. Only an admin sets the gap and the rate, or gives roles.

### Digs
- Unrepaired defects that are closer together than the county's gap always share a dig.
- Every unrepaired defect is in exactly one dig, and no dig is longer than its defects call for.
- Every dug foot belongs to exactly one party: the homeowner before the county line, and the county from there on.
- Finishing a dig repairs its county feet and any that are agreed, and leaves the other digs and their answers alone.
- A finished dig never changes, and the county line can't move once there is one.

### Money
- A homeowner agrees only to the feet and the price that they were shown, and only while that offer is open.
- An agreement lapses if a new finding changes its price. It stands if the finding leaves the price alone.
- Nobody is charged for a county foot, or for anything but what they agreed to. A charge stays with the email address that agreed to it, whoever has the pipe later.
- A pipe's history is only ever added to. Each agreement, withdrawal, lapse and charge gets a line in it.

## Other rules
- Defects that are exactly the gap apart get separate digs. The foot that begins at the county line is the county's.
- A new county starts with a gap of 10 ft and a rate of $185 a foot. The gap can be 2 to 100 ft, and the rate $1 to $10,000. A pipe is at most 1,000 ft long, with at most 200 unrepaired defects.
- Each address has one pipe. Capitals, the kind and number of spaces between words, and invisible characters don't make an address different.
- The crew's table refuses a search, filter and order that come to over 2,000 bytes.
- A pipe can only be removed if it has no defects and no finished digs.
- Whatever else changes an agreement's feet makes it lapse too: a defect that's removed, a county line that's moved, or a new gap. A lapsed agreement never comes back by itself.
- Giving a pipe to another email address clears its answers. The new homeowner sees the earlier digs and history, which never name an earlier homeowner. An earlier homeowner's charge is marked as that, and is left out of the totals and the crew's table.
- A homeowner can withdraw an agreement until the trench opens. After that the crew may already have done the work.
- A pipe's job goes from inspected, to booked, to an open trench, to closed. Booking is optional, and booking again puts off an open trench.
- If the feet to dig have changed since the crew's screen was drawn, as when an agreement is withdrawn, they're told so and have to press again to move the job on.
- A trench can only be opened if there are county feet or agreed feet to dig. A dig can only be finished while the trench is open. A job can only be closed once the county's digs and the agreed ones are finished.
- Closing a job ends its offers. The crew can reopen it, and so does a new finding or a moved county line. Its offers then start afresh.
- Finishing a dig with no agreement repairs just the county's feet. The private defects stay on the drawing, and their offer is closed until there's a new finding, their feet change, the job is reopened or the pipe goes to someone else.
- A dig day can't be in the past, or over a year away. The app doesn't know the county's time zone, so a day has passed once it's over everywhere.
- Homeowners are mailed when their pipe is added, a day is booked, a defect is found after that, the trench opens, an agreement lapses, a dig is finished, or the job is closed or reopened. The mail has a link, and no street address or price. If the job moves on while mail about its stage is still waiting to be sent, that mail is dropped.
