// What the server saves, and the rules that it follows. Rows are held in memory, and each change is
// synced to a log on disk before the reply is sent.
part earlier_releases/who_agreed
part rules/bills
part rules/history
part rules/people
part rules/pipes
part rules/terms
part rules/valid_pipes
part state_specs

import email { Email }
import server/backend { User }
import server/members
import server/private_rows { Private }
import server/saved_state
import server/store
import ../share/digs { Gap }
import ../share/plans { Answer, Plan }
import ../share/reasons { Reason }
import ../share/terms { Minimum, Rate, Terms }
import ./events { Event }
import ./fair_changes
import ./ledger { Action, Bill, Charge, Entry, Ledger }
import ./pipe { Pipe, Repair }
import ./roles { Role }

// A form shows the message that follows each `where`.
pub type UserName = Text
  where not it.is_blank() and it.char_count() <= 100, "Enter a name of up to 100 characters."

// `email` is the address that they've shown is theirs, in lower case as a pipe's is.
pub data Person { name: UserName, email: Text }

pub fn Person.new(name: UserName, email: Str) -> Person {
  Person { name, email: email.lower_ascii() }
}

// `owner` is by the homeowner's email address. The other two are by the street address, and it
// takes three things to keep one pipe for each house:
// - `check_details` in pipes.stet looks in `address`, so that the crew's form can say what's wrong.
// - The rule `one_per_house` looks there too, so that a mutation which forgets to can't save one.
//   `address` can't just be unique, since two pipes that an earlier release saved for one house, by
//   U+2800 or a control character, have to stay.
// - `old_address` is unique, and is all that tests the pipes that are already saved. The first
//   release (46b87f0) could save two that share it, as by a no-break space. The server won't start
//   on those, and README.md says how to mend them.
pub data PipeIndexes {
  owner: store.Index<Text>,
  address: store.Index<Text>,
  old_address: store.Index<Text>,
}

pub PipeIndexes is store.Indexes<Text, Private<Pipe>> {
  fn add_keys(edit self, _id: Text, stored: Private<Pipe>) {
    @owner.add(stored.owner)
    address = stored.read_for_index(@address).details.address_key()
    @address.add(address)
    old_address = stored.read_for_index(@old_address).details.old_address_key()
    @old_address.add_unique(old_address)
  }
}

// One thing that happened to a pipe.
pub data HistoryLine { event: Event, at: Moment, author_id: Text }

// `withdrawals` is by the pipe's id, then the homeowner's account id, and then the time.
// `agreements` is by the pipe's id.
pub data HistoryIndexes {
  withdrawals: store.Index<(Text, Text, Moment)>,
  agreements: store.Index<Text>,
}

pub HistoryIndexes is store.Indexes<(Text, Int), Private<HistoryLine>> {
  fn add_keys(edit self, _key: (Text, Int), stored: Private<HistoryLine>) {
    HistoryLine { event, at, author_id } = stored.read_for_index(@withdrawals)
    if event is :withdrew(_) { @withdrawals.add((stored.owner, author_id, at)) }
    if stored.read_for_index(@agreements).event is :agreed(_, _) { @agreements.add(stored.owner) }
  }
}

pub data BillIndexes { number: store.Index<Int>, owner: store.Index<Text>, reminder: store.Due }

pub BillIndexes is store.Indexes<Charge, Private<Ledger>> {
  fn add_keys(edit self, _charge: Charge, stored: Private<Ledger>) {
    @owner.add(stored.owner)
    number = stored.read_for_index(@number).bill.number
    @number.add_unique(number)
    time = stored.read_for_index(@reminder).reminder_time()
    @reminder.add(time)
  }
}

// One save that changed the gap, the rate or the minimum.
pub data TermsChange { at: Moment, admin_email: Text, was: Terms, now: Terms }

pub type State {
  pub people: store.Table<Text, Person> = store.Table(),  // by account id

  // A pipe's owner is an email address, since the crew often come before the homeowner has joined.
  pub pipes: store.Table<Text, Private<Pipe>, store.InMemory, PipeIndexes> = store.Table(),

  // By a pipe's id, and then in order. A line's owner is that id, so it goes wherever the pipe
  // does.
  pub history: store.Table<(Text, Int), Private<HistoryLine>, store.InMemory, HistoryIndexes> =
    store.Table(),

  // A bill's owner is the email address that agreed, whoever has the pipe later.
  pub bills: store.Table<Charge, Private<Ledger>, store.InMemory, BillIndexes> = store.Table(),

  pub gap: Gap = 10,
  pub rate: Rate = 185,
  pub minimum: Minimum = 0,
  pub terms_log: store.Table<Int, TermsChange> = store.Table(),  // in order, from 0
}

pub State is store.Tables

pub fn State.terms(self) -> Terms { Terms { gap: @gap, rate: @rate, minimum: @minimum } }

// Whether anyone has agreed to a repair on this pipe, however that ended.
pub fn State.was_ever_agreed(self, id: Str) -> Bool {
  claim result == any key: (Text, Int) { event_in(@history.row(key), id) is some(:agreed(_, _)) }

  @history.count_by(it => it.agreements, id) > 0
}

pub const database = saved_state.Database<State>.new()

// Users sign in with an email address that they've shown is theirs. Their session is in a cookie.
pub const store_options: saved_state.Options = saved_state.Options {
  members: members.Options {
    token_transport: :cookie,
    names: :confirmed_emails,
    // So that an admin who leaves can be removed by another. Any admin can then demote or disable
    // the rest.
    top_role: Role.admin.rank(),
  },
}

pub State is saved_state.Stored {
  keeps_members = true
  keeps_jobs = true
  staff_role = Role.crew.rank()  // The lowest rank for an export that takes `Staff`.

  // This runs after every change, whichever mutation, job or sign-up made it. If a rule is broken,
  // nothing is saved. Each subject has a file in rules/, beside tests that break each rule on
  // purpose. The `proved require` after a rule proves that no change can break it.
  fn rules(before: State, after: State, edit tx: saved_state.Tx) {
    // A new table won't compile until it's listed here, so that its rules aren't forgotten.
    State { people: _, pipes: _, history: _, bills: _, gap: _, rate: _, minimum: _, terms_log: _ } =
      after

    // A new State is valid and each change keeps it so, which lets the rules' proofs rely on that,
    // as `starts_valid`. Only a test can skip them.
    proved require if before.is_valid() and not tx.skips_proof { after.is_valid() }

    author = before.author(tx.user_id, tx.role)
    guard_people(before, after, edit tx)
    guard_terms(before, after, edit tx)
    guard_pipes(before, after, author, edit tx)
    guard_history(before, after, edit tx)
    guard_bills(before, after, author, edit tx)
  }

  // These run after every change too, and also on every row that another release has saved.
  fn invariants(before: State, after: State, edit checks: saved_state.Checks) {
    guard_valid_pipes(before, after, edit checks)
  }
}

// Whoever the change is made for.
pub data Author { email: Text?, is_crew: Bool }

pub fn State.author(self, user_id: Str, role: Int) -> Author {
  Author { email: @people.get(user_id)?.email, is_crew: role >= Role.crew.rank() }
}

fn inside(row: Private<Pipe>?) -> Pipe? {
  stored = try row
  stored.read(private_rows.read_as(stored.owner))
}
