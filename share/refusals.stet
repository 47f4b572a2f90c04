// Why the server refuses a save, for the forms that say so before Save is pressed.

pub fn gap_in_open_trenches(count: Int) -> Text {
  trenches = count.with_noun("open trench", "open trenches")
  "This gap can't be saved, since it would end an agreement in {trenches}. The crew have to finish the agreed digs or book another day first."
}

pub const new_email_in_open_trench = "The email address can't change while the trench is open, since that would end an agreement. Finish the agreed digs or book another day first."

pub fn overdue_bill(number: Int) -> Text {
  "Bill {number} is overdue. You can't make a new agreement until your overdue bills are settled."
}
