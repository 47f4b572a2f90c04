// What the server saves, and the rules that it follows. Rows are held in memory, and each change is
// synced to a log on disk before the reply is sent.
part earlier_charges
part rules/bills
part rules/people
part rules/terms
part state_specs
part valid_state

import email { Email }
import server/backend { User }
import server/members
import server/private_rows { Private }
import server/saved_state
import server/store
import ../share/digs { Gap }
import ../share/reasons { Reason }
import ../share/terms { Minimum, Rate, Terms }
import ./events { Event }
import ./fair_changes
import ./ledger { Action, Bill, Charge, Entry, Ledger }
import ./pipe { Pipe, Repair }
import ./roles { Role }
import ./rules { Author, Change }

// A form shows the message that follows each `where`.
pub type UserName = Text
  where not it.is_blank() and it.char_count() <= 100, "Enter a name of up to 100 characters."

// `email` is the address that they've shown is theirs, in lower case as a pipe's is.
pub data Person { name: UserName, email: Text }

pub fn Person.new(name: UserName, email: Str) -> Person {
  Person { name, email: email.lower_ascii() }
}

pub data PipeIndexes {
  owner: store.Index<Text>,
  address: store.Index<Text>,
  old_address: store.Index<Text>,
}

pub PipeIndexes is store.Indexes<Text, Private<Pipe>> {
  fn add_keys(edit self, _id: Text, stored: Private<Pipe>) {
    @owner.add(stored.owner)
    address = stored.read_for_index(@address).details.address_key()
    @address.add(address)
    old_address = stored.read_for_index(@old_address).details.old_address_key()
    @old_address.add_unique(old_address)
  }
}

// One thing that happened to a pipe.
pub data HistoryLine { event: Event, at: Moment, author_id: Text }

// `withdrawals` is by the pipe's id, then the homeowner's account id, and then the time.
// `agreements` is by the pipe's id.
pub data HistoryIndexes {
  withdrawals: store.Index<(Text, Text, Moment)>,
  agreements: store.Index<Text>,
}

pub HistoryIndexes is store.Indexes<(Text, Int), Private<HistoryLine>> {
  fn add_keys(edit self, _key: (Text, Int), stored: Private<HistoryLine>) {
    HistoryLine { event, at, author_id } = stored.read_for_index(@withdrawals)
    if event is :withdrew(_) { @withdrawals.add((stored.owner, author_id, at)) }
    if stored.read_for_index(@agreements).event is :agreed(_, _) { @agreements.add(stored.owner) }
  }
}

pub data BillIndexes { number: store.Index<Int>, owner: store.Index<Text>, reminder: store.Due }

pub BillIndexes is store.Indexes<Charge, Private<Ledger>> {
  fn add_keys(edit self, _charge: Charge, stored: Private<Ledger>) {
    @owner.add(stored.owner)
    number = stored.read_for_index(@number).bill.number
    @number.add_unique(number)
    time = stored.read_for_index(@reminder).reminder_time()
    @reminder.add(time)
  }
}

// One save that changed the gap, the rate or the minimum.
pub data TermsChange { at: Moment, admin_email: Text, was: Terms, now: Terms }

pub type State {
  pub people: store.Table<Text, Person> = store.Table(),  // by account id

  // A pipe's owner is an email address, since the crew often come before the homeowner has joined.
  pub pipes: store.Table<Text, Private<Pipe>, store.InMemory, PipeIndexes> = store.Table(),

  // By a pipe's id, and then in order. A line's owner is that id, so it goes wherever the pipe
  // does.
  pub history: store.Table<(Text, Int), Private<HistoryLine>, store.InMemory, HistoryIndexes> =
    store.Table(),

  // A bill's owner is the email address that agreed, whoever has the pipe later.
  pub bills: store.Table<Charge, Private<Ledger>, store.InMemory, BillIndexes> = store.Table(),

  pub gap: Gap = 10,
  pub rate: Rate = 185,
  pub minimum: Minimum = 0,
  pub terms_log: store.Table<Int, TermsChange> = store.Table(),  // in order, from 0
}

pub State is store.Tables

pub fn State.terms(self) -> Terms { Terms { gap: @gap, rate: @rate, minimum: @minimum } }

// Whether anyone has agreed to a repair on this pipe, however that ended.
pub fn State.was_ever_agreed(self, id: Str) -> Bool {
  claim result == any key: (Text, Int) { event_in(@history.row(key), id) is some(:agreed(_, _)) }

  @history.count_by(it => it.agreements, id) > 0
}

pub const database = saved_state.Database<State>.new()

// Users sign in with an email address that they've shown is theirs. Their session is in a cookie.
pub const store_options: saved_state.Options = saved_state.Options {
  members: members.Options {
    token_transport: :cookie,
    names: :confirmed_emails,
    // So that an admin who leaves can be removed by another. Any admin can then demote or disable
    // the rest, so say that in your README.
    top_role: Role.admin.rank(),
  },
}

pub State is saved_state.Stored {
  keeps_members = true
  keeps_jobs = true
  staff_role = Role.crew.rank()  // The lowest rank for an export that takes `Staff`.

  // This runs after every change, whichever mutation, job or sign-up made it. If a rule is broken,
  // nothing is saved. state.tests breaks each one on purpose. The `proved require` after a rule
  // proves that no change can break it.
  fn rules(before: State, after: State, edit tx: saved_state.Tx) {
    // A new table won't compile until it's listed here. Give it a rule, or write `name: _`.
    State { people: _, pipes, history, bills: _, gap, rate: _, minimum: _, terms_log: _ } = after

    // A new State is valid and each change keeps it so, which lets the proofs below rely on that.
    // Only a test can skip them.
    spec starts_valid = before.is_valid() and not tx.skips_proof
    proved require if starts_valid { after.is_valid() }

    guard_people(before, after, edit tx)
    guard_terms(before, after, edit tx)

    is_intact = history.all_old_rows(before.history, _ => false)
    kept_history = tx.keeps_rule("a pipe's history is only ever added to", is_intact)
    proved require kept_history

    author = before.author(tx.user_id, tx.role)
    by_crew =
      every_change_but_corrections(before, after, change => change.leaves_work_to_crew(author))
    tx.guard_rule("only the crew work on a pipe, and never on their own", by_crew)
    proved require if starts_valid { by_crew }

    by_owner = every_change(before, after, change => change.leaves_answers_to_homeowner(author))
    tx.guard_rule("only a pipe's homeowner agrees or declines", by_owner)
    proved require if starts_valid { by_owner }

    as_offered =
      every_change(before, after, change => change.answers_only_open_offers(before.terms()))
    tx.guard_rule(
      "an answer is to an open offer, and an agreement is on the county's terms",
      as_offered,
    )
    proved require if starts_valid { as_offered }

    stay_closed = every_change(before, after, change => change.leaves_closing_to_crew(author, gap))
    tx.guard_rule("only the crew close or reopen an offer", stay_closed)
    proved require if starts_valid { stay_closed }

    are_honored = every_change(before, after, change => change.honors_agreements(author, gap))
    tx.guard_rule("an agreement stands until its feet or its price change", are_honored)
    proved require if starts_valid { are_honored }

    are_spared = every_change(before, after, change => change.spares_open_trench(gap != before.gap))
    tx.guard_rule("no new gap or email address ends an agreement in an open trench", are_spared)
    proved require if starts_valid { are_spared }

    are_counted = every_change(before, after, change => change.counts_moves())
    tx.guard_rule("each move of a job is counted", are_counted)
    proved require if starts_valid { are_counted }

    are_kept = every_change_but_corrections(before, after, change => change.keeps_finished_digs())
    tx.guard_rule("a finished dig never changes, and nor does whose it is", are_kept)
    proved require if starts_valid { are_kept }

    as_agreed = every_change(before, after, change => change.charges_only_as_agreed())
    tx.guard_rule("nobody is charged for anything but what they agreed to", as_agreed)
    proved require if starts_valid { as_agreed }

    are_recorded = pipes.all_changes(before.pipes, (id, was, now) => {
      owed = Change { was: inside(was), now: inside(now) }.lines_owed(gap)
      owed.all(event => finds_new_line(id, event, before, after))
    })

    tx.guard_rule("each agreement, lapse and charge gets its line of history", are_recorded)
    proved require if starts_valid { are_recorded }

    // Nobody can open a pipe's history once the pipe has gone.
    stay_readable = pipes.all_changes(before.pipes, (id, _, now) => {
      now is not none or not after.was_ever_agreed(id)
    })

    tx.guard_rule("a pipe that anyone has agreed on is never removed", stay_readable)
    proved require if starts_valid { stay_readable }

    // This one isn't proved. It leaves alone two pipes that an earlier release saved for one house.
    one_per_house = pipes.all_changes(before.pipes, (_, was, now) => {
      details = inside(now)?.details else return true
      inside(was)?.details.address == details.address
        or pipes.count_by(it => it.address, details.address_key()) == 1
    })

    tx.guard_rule("a pipe is never given an address that another has", one_per_house)

    guard_bills(before, after, author, edit tx)
  }

  // These run after every change too, and also on every row that another release has saved.
  fn invariants(before: State, after: State, edit checks: saved_state.Checks) {
    State { pipes, gap, .. } = after

    are_filed = pipes.all_changes(before.pipes, (_, _, row) => is_filed_right(row))
    checks.guard_rule("a pipe is private to the homeowner that it names", are_filed)

    all_fit = pipes.all_changes(before.pipes, (_, _, row) => answers_fit(row, gap))
    checks.guard_rule("an answer lapses when its feet or its agreed price change", all_fit)

    fit_new_gap = gap == before.gap or pipes.all().values().all(row => answers_fit(row, gap))
    checks.guard_rule(
      "an answer lapses when a new gap changes its feet or its agreed price",
      fit_new_gap,
    )

    one_each = pipes.all_changes(before.pipes, (_, _, row) => has_one_answer_each(row))
    checks.guard_rule("an offer has one answer at most", one_each)

    are_clear = pipes.all_changes(before.pipes, (_, _, row) => is_clear_if_closed(row))
    checks.guard_rule("a closed job has no answers", are_clear)

    // At a start `before` is empty, and this tests exactly what the proofs take for granted.
    are_valid = before.pipes.size() > 0 or after.has_valid_pipes()
    checks.guard_rule("the saved pipes are valid", are_valid)
  }
}

pub fn State.author(self, user_id: Str, role: Int) -> Author {
  Author { email: @people.get(user_id)?.email, is_crew: role >= Role.crew.rank() }
}

fn finds_new_line(id: Str, event: Event, before: State, after: State) -> Bool {
  claim result == has_new_line(id, event, before, after)

  for row in after.history.all().under(id).reversed() {
    if not before.history.has(row.key()) and event_in(row.value(), id) == event { return true }
  }

  false
}

fn event_in(row: Private<HistoryLine>?, pipe_id: Str) -> Event? { line_in(try row, pipe_id)?.event }

fn line_in(row: Private<HistoryLine>, pipe_id: Str) -> HistoryLine? {
  row.read(private_rows.read_as(pipe_id))
}

fn every_change(before: State, after: State, rule: fn(Change) -> Bool) -> Bool {
  after.pipes.all_changes(before.pipes, (_, was, now) => {
    rule(Change { was: inside(was), now: inside(now) })
  })
}

// A correction only puts charges that have no bill yet under the addresses that agreed to them.
fn every_change_but_corrections(before: State, after: State, rule: fn(Change) -> Bool) -> Bool {
  after.pipes.all_changes(before.pipes, (id, was, now) => {
    rule(Change { was: inside(was), now: inside(now) }) or inside(now) == before.as_agreed(id)
  })
}

fn inside(row: Private<Pipe>?) -> Pipe? {
  stored = try row
  stored.read(private_rows.read_as(stored.owner))
}
