// All that's saved about one bill.
import calls
import ../share/bill_labels { Status }
import ../share/feet { Stretch }
import ../share/terms { Rate, Usd }

// A pipe's id, and the position of one of its finished digs.
pub type Charge = (Text, Int)

// A bill as it was issued. `feet` are the private ones.
pub data Bill {
  number: Int,
  address: Text,
  feet: Stretch,
  rate: Rate,
  amount: Usd,
  issued_at: Moment,
  due: Moment,
}

pub type Amount = Usd where it >= 0.01, "Enter dollars and whole cents, of at least $0.01."

// A reversal has the position of the entry that it reverses.
pub type Action = payment(Amount) | waiver(Amount) | reversal(Int)

// A new entry needs a `Reason`, but earlier releases saved some that can't be seen.
pub data Entry { action: Action, reason: Text, at: Moment, author_id: Text }

// The balance isn't saved, but worked out from the entries, so the two can't disagree.
pub data Ledger { bill: Bill, entries: List<Entry> = [], is_reminded: Bool = false }

pub data Credits { paid: Usd = 0, waived: Usd = 0 }

// The positions of the entries that have been reversed.
pub fn Ledger.reversed(self) -> Set<Int> {
  claim every position: Int { result.has(position) == is_reversed(@entries, position) }

  var reversed = Set<Int>()
  for entry in @entries {
    if entry.action is :reversal(position) { reversed.add(position) }
  }

  reversed
}

pub fn Ledger.credits(self) -> Credits {
  claim result.paid.units == cents_paid(@entries) and result.waived.units == cents_waived(@entries)

  reversed = @reversed()
  var credits = Credits {}
  for position, entry in @entries {
    if reversed.has(position) { continue }
    match entry.action {
      :payment(amount) => credits.paid += amount
      :waiver(amount) => credits.waived += amount
      :reversal(_) => {}
    }
  }

  credits
}

pub fn Ledger.balance(self) -> Usd {
  claim result.units == @cents_owed()

  credits = @credits()
  @bill.amount - credits.paid - credits.waived
}

pub fn Ledger.status(self, now: Moment) -> Status {
  claim (result is :settled) == (@cents_owed() <= 0)
  claim (result is :overdue) == @is_overdue(now)

  if @balance() <= 0 { return :settled }
  if now < @bill.due { :not_yet_due } else { :overdue }
}

// When the bill's one reminder is due, if it's still to get one. That has passed if a reversal is
// what first makes it overdue.
pub fn Ledger.reminder_time(self) -> Moment? {
  // A reminder is due just while the bill is overdue and hasn't had one.
  claim every now: Moment {
    (result is some(time) and time <= now) == (@is_overdue(now) and not @is_reminded)
  }

  if @is_reminded or @balance() <= 0 { none } else { @bill.due }
}

pub fn Ledger.enter(edit self, entry: Entry) {
  claim succeeds == (old self).allows(entry.action)
  claim if fails {
    identical(self, old self)
  } else {
    identical(self, Ledger { ..old self, entries: @entries }) and @entries == old @entries + [entry]
  }

  // Nobody is ever left having paid more than they were billed.
  claim if (old self).cents_owed() >= 0 { @cents_owed() >= 0 }

  match entry.action {
    :payment(amount) | :waiver(amount) => if amount > @balance() {
      fail calls.invalid("That's more than the balance.", field: "amount")
    }
    :reversal(position) => {
      if @entries.get(position)?.action is not some(:payment(_) | :waiver(_)) {
        fail calls.invalid("Only a payment or a waiver can be reversed.")
      }

      if @reversed().has(position) { fail calls.invalid("That has already been reversed.") }
    }
  }

  @entries.push(entry)
}

// ## The words that the claims use

// The bill's amount, less its unreversed payments and waivers.
pub spec fn Ledger.cents_owed(self) -> Int {
  @bill.amount.units - cents_paid(@entries) - cents_waived(@entries)
}

pub spec fn Ledger.is_overdue(self, now: Moment) -> Bool { @cents_owed() > 0 and now >= @bill.due }

pub spec fn Ledger.allows(self, action: Action) -> Bool {
  match action {
    :payment(amount) | :waiver(amount) => 1 <= amount.units <= @cents_owed()
    :reversal(position) => 0 <= position < @entries.size
      and @entries[position].action is not :reversal(_)
      and not is_reversed(@entries, position)
  }
}

pub spec fn cents_paid(entries: [Entry]) -> Int {
  range_list(0, entries.size).sum(position => paid_at(entries, position))
}

pub spec fn cents_waived(entries: [Entry]) -> Int {
  range_list(0, entries.size).sum(position => waived_at(entries, position))
}

spec fn paid_at(entries: [Entry], position: Int) -> Int {
  if is_reversed(entries, position) { return 0 }
  if entries.get(position)?.action is some(:payment(amount)) { amount.units } else { 0 }
}

spec fn waived_at(entries: [Entry], position: Int) -> Int {
  if is_reversed(entries, position) { return 0 }
  if entries.get(position)?.action is some(:waiver(amount)) { amount.units } else { 0 }
}

spec fn is_reversed(entries: [Entry], position: Int) -> Bool {
  any entry in entries { entry.action == :reversal(position) }
}
