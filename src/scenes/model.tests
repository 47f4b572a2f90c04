// A plain version of one pipe's job, written from NOTES.md. It uses the server's types, and none of
// its logic. Each step returns whether the server should accept it.
import ../../share/defects { Finding }
import ../../share/feet { Distance, Stretch }
import ../../share/plans { Choice }
import ../../share/terms { Terms, Usd }
import ../events { Event }
import ../ledger { Action }
import ../pipe { Stage }

// `rate` and `minimum` were the county's when it was given.
pub data Reply { feet: Stretch, choice: Choice, price: Usd, rate: Usd = 0, minimum: Usd = 0 }

// `credits` has the payments and waivers that stand, by their positions among the bill's entries.
pub data Bill {
  to: Text,
  feet: Stretch,
  amount: Usd,
  due_day: Int,
  entries: List<Action> = [],
  credits: Map<Int, Usd> = Map(),
}

pub fn Bill.balance(self) -> Usd { @amount - @credits.values().sum() }

pub data Model {
  unrepaired: List<(Int, Finding)> = [],  // with their numbers
  found: Int = 0,
  line: Distance = 40,
  gap: Int = 10,
  rate: Usd = 185,
  minimum: Usd = 0,
  stage: Stage = :inspected,
  replies: List<Reply> = [],
  homeowner: Text = "ann",
  charges: Map<Text, Usd> = Map(),      // by homeowner
  withdrawals: Map<Text, Int> = Map(),  // by homeowner, and only today's
  bills: List<Bill> = [],
  today: Int = 0,
  history: List<Event> = [:added],
}

// A foot is in the same dig as the next if both lie between two close defects.
pub fn Model.digs(self) -> List<Stretch> {
  spots = @unrepaired.map(((_, finding)) => Int(finding.at))
  var digs = List<Stretch>(), from = 0
  for foot in 0..80 {
    if spots.any(a => spots.any(b => a <= foot < b and b - a < @gap)) { continue }
    if spots.has(foot) {
      digs.push(Stretch { from: Distance(from), to: Distance(foot + 1) })
    }

    from = foot + 1
  }

  digs
}

pub fn Model.private_feet(self, dig: Stretch) -> Stretch? {
  if dig.from < @line { Stretch { from: dig.from, to: min(dig.to, @line) } } else { none }
}

fn Model.reply_to(self, dig: Stretch) -> Reply? {
  @replies.first_where(reply => @private_feet(dig) == reply.feet)
}

pub fn Model.choice(self, dig: Stretch) -> Choice? {
  if @stage is :closed { :closed } else { @reply_to(dig)?.choice }
}

pub fn Model.price(self, dig: Stretch) -> Usd {
  if @reply_to(dig) is some(reply) and reply.choice is :agreed { return reply.price }
  @cost(dig, @rate, @minimum)
}

fn Model.cost(self, dig: Stretch, rate: Usd, minimum: Usd) -> Usd {
  by_the_foot = rate * max(min(dig.to, @line) - dig.from, 0)
  has_county_foot = dig.to - 1 >= @line
  if not has_county_foot and minimum > by_the_foot { minimum } else { by_the_foot }
}

fn Model.stands(self, reply: Reply) -> Bool {
  dig = @digs().first_where(it => @private_feet(it) == reply.feet) else return false
  reply.choice is not :agreed or @cost(dig, reply.rate, reply.minimum) == reply.price
}

pub fn Model.repaired_before(self, dig: Stretch) -> Int {
  var repaired = Set<Int>()
  for event in @history {
    :finished(dug, _) = event else continue
    for foot in max(dug.from, dig.from)..min(dug.to, min(dig.to, @line)) { repaired.add(foot) }
  }

  repaired.size
}

pub fn Model.charged(self) -> Usd { @charges.get(@homeowner) else 0 }

pub fn Model.overdue(self, homeowner: Str) -> Usd {
  @bills.filter(bill => bill.to == homeowner and bill.due_day <= @today).sum(bill => bill.balance())
}

fn Model.agreements(self) -> List<Reply> { @replies.filter(reply => reply.choice is :agreed) }

fn Model.is_due(self, dig: Stretch) -> Bool { dig.to > @line or @choice(dig) == :agreed }

// Every step that changes something ends here.
fn Model.note(edit self, events: [Event]) -> Bool {
  @history.extend(events)
  for reply in @agreements().filter(it => not @stands(it)) {
    @history.push(:lapsed(reply.feet, reply.price))
  }

  @replies = @replies.filter(reply => @stands(reply))
  true
}

fn Model.come_back(edit self, reasons: List<Event>) -> Bool {
  @replies.retain(reply => reply.choice is not :closed)
  if @stage is not :closed { return @note(reasons) }
  @stage = :inspected
  @note(reasons + [Event.reopened])
}

pub fn Model.record(edit self, finding: Finding) -> Bool {
  @found += 1
  @unrepaired.push((@found, finding))
  var events: List<Event> = [:found(finding)]
  dig = @digs().first_where(it => it.from <= finding.at < it.to) else panic("it's in a dig")
  within = @replies.filter(it => it.choice is not :closed and dig.from <= it.feet.from < dig.to)
  if within is [only]
      and only.choice is :agreed
      and @cost(dig, only.rate, only.minimum) == only.price
      and @private_feet(dig) is some(feet)
      and feet != only.feet {
    @replies.retain(reply => reply != only)
    @replies.push(Reply { ..only, feet })
    events.push(:extended(feet, only.price))
  }

  @come_back(events)
}

pub fn Model.remove(edit self, number: Int) -> Bool {
  position = @unrepaired.find_where(defect => defect.0 == number) else return false
  (_, finding) = @unrepaired.remove(position)
  @note([:removed(finding)])
}

pub fn Model.move_line(edit self, line: Distance) -> Bool {
  if line == @line { return true }
  if @history.any(event => event is :finished(_, _)) { return false }
  moved = Event.moved_line(@line, line)
  @line = line
  @come_back([moved])
}

// The pipe goes back and forth between two homeowners.
pub fn Model.transfer(edit self) -> Bool {
  if @stage is :open and not @agreements().is_empty() { return false }
  @homeowner = if @homeowner == "ann" { "bo" } else { "ann" }
  @replies.clear()
  @note([:transferred])
}

pub fn Model.set_terms(edit self, terms: Terms) -> Bool {
  regrouped = Model { ..self, gap: terms.gap }
  if @stage is :open and @agreements().any(reply => not regrouped.stands(reply)) { return false }
  before = @digs()
  (@gap, @rate, @minimum) = (terms.gap, terms.rate, terms.minimum)
  @digs() == before or @note([:regrouped(terms.gap)])
}

pub fn Model.answer(edit self, dig: Stretch, choice: Choice) -> Bool {
  feet = @private_feet(dig) else panic("there's no offer to answer")
  earlier = @choice(dig)
  if earlier == choice { return true }
  if earlier == :closed or (earlier == :agreed and @stage is :open) { return false }
  if choice is :agreed and (@withdrawals.get(@homeowner) else 0) >= 10 { return false }
  if choice is :agreed and @overdue(@homeowner) > 0 { return false }
  if earlier == :agreed { @withdrawals.get_or_insert(@homeowner, 0) += 1 }
  price = @price(dig)
  @replies.retain(reply => reply.feet != feet)
  @replies.push(Reply { feet, choice, price, rate: @rate, minimum: @minimum })
  if choice is :agreed { return @note([:agreed(feet, price)]) }
  if earlier == :agreed { @note([:withdrew(feet)]) } else { @note([:declined(feet)]) }
}

pub fn Model.finish(edit self, dig: Stretch) -> Bool {
  if @stage is not :open or not @is_due(dig) { return false }
  charge: Usd? = if @choice(dig) == :agreed { @price(dig) } else { none }
  dug = if charge is none { Stretch { from: max(dig.from, @line), to: dig.to } } else { dig }
  @charges.get_or_insert(@homeowner, 0) += charge else 0
  if charge is some(amount) and @private_feet(dig) is some(feet) {
    @bills.push(Bill { to: @homeowner, feet, amount, due_day: @today + 30 })
  }

  @unrepaired.retain(((_, finding)) => not (dug.from <= finding.at < dug.to))
  @replies.retain(reply => reply.feet.from != dig.from)
  if @digs().first_where(it => it.from == dig.from) is some(left) {
    @replies.push(Reply { feet: left, choice: :closed, price: 0 })
  }

  @note([:finished(dug, charge)])
}

pub fn Model.move_to(edit self, stage: Stage) -> Bool {
  has_work = @digs().any(dig => @is_due(dig))
  (is_allowed, event): (Bool, Event) = match stage {
    :inspected => (@stage is :closed, :reopened)
    :booked(day) => (@stage is not :closed, :booked(day))
    :open => (@stage is not :open and has_work, :opened)
    :closed => (@stage is not :closed and not has_work, :closed)
  }

  if not is_allowed { return false }
  @stage = stage
  if stage is :closed { @replies.clear() }
  @note([event])
}

pub fn Model.pass_days(edit self, days: Int) -> Bool {
  @today += days
  @withdrawals.clear()
  true
}

pub fn Model.enter(edit self, number: Int, action: Action) -> Bool {
  edit bill = @bills[number - 1]
  match action {
    :payment(amount) | :waiver(amount) => {
      if amount > bill.balance() { return false }
      bill.credits[bill.entries.size] = amount
    }
    :reversal(position) => if bill.credits.swap_remove(position) is none { return false }
  }

  bill.entries.push(action)
  true
}
