// Stand-ins for the earlier releases, each of which saves just as that one did. A type that has
// changed since is written out here as it was, and has to stay apart from the server's own, even
// from `PipeV1`. Otherwise a slip there would change what these save too.
import email { Email }
import server/private_rows { Private }
import server/rules
import server/saved_state
import server/scenarios { main_host }
import server/store
import ../../share/defects { Defect }
import ../../share/digs { Gap }
import ../../share/feet { Stretch }
import ../../share/plans { Answer, Choice }
import ../../share/terms { Rate }
import ../ledger { Bill, Charge, Ledger }
import ../pipe { Details, Pipe, Stage }
import ../state { HistoryLine, Person }

// Runs this release for one change, which is given the time. Call it while the server is stopped.
pub fn save_as<Release: saved_state.Stored>(make_edit: fn(edit Release, Moment)) {
  main_host().run_function(() => {
    earlier = saved_state.Database<Release>.new()
    with saved_state.Store = earlier.open() {
      earlier.change(rules.no_caller(), (db, tx) => make_edit(edit db, tx.now))
    }
  })
}

pub type People = store.Table<Text, Person>
pub type History = store.Table<(Text, Int), Private<HistoryLine>>
pub type Bills = store.Table<Charge, Private<Ledger>>

// A bill for these feet at $185 each.
pub fn saved_bill(number: Int, address: Str, feet: Stretch, issued_at: Moment) -> Bill {
  amount = terms.price(feet, 185)
  Bill { number, address, feet, rate: 185, amount, issued_at, due: issued_at + 720h }
}

// ## The first release (46b87f0), which didn't save whose a finished dig was

pub data FirstRelease {
  people: People = store.Table(),
  pipes: store.Table<Text, Private<FirstPipe>> = store.Table(),
  history: History = store.Table(),
}

pub data FirstPipe {
  details: Details,
  defects: List<Defect> = [],
  defects_found: Int = 0,
  answers: List<AnswerBeforeMinimum> = [],
  lapsed: List<AnswerBeforeMinimum> = [],
  stage: Stage = :inspected,
  repairs: List<FirstRepair> = [],
}

pub data FirstRepair {
  feet: Stretch,
  defects: List<Defect>,
  agreement: AnswerBeforeMinimum?,
  at: Moment,
}

pub fn FirstPipe.new(pipe: Pipe) -> FirstPipe {
  PipeBeforeMinimum { details, defects, defects_found, answers, lapsed, stage, repairs, .. } =
    PipeBeforeMinimum(pipe)
  unowned = repairs.map(it => FirstRepair {
    feet: it.feet,
    defects: it.defects,
    agreement: it.agreement,
    at: it.at,
  })

  FirstPipe { details, defects, defects_found, answers, lapsed, stage, repairs: unowned }
}

// ## The last release before there were bills (81a6285)

pub data BeforeBills {
  people: People = store.Table(),
  pipes: store.Table<Text, Private<PipeBeforeMinimum>> = store.Table(),
  history: History = store.Table(),
}

// ## The last release before there was a minimum (df126db), which was the first to have bills

pub data BeforeMinimum {
  people: People = store.Table(),
  pipes: store.Table<Text, Private<PipeBeforeMinimum>> = store.Table(),
  history: History = store.Table(),
  bills: Bills = store.Table(),
  terms_log: store.Table<Int, TermsChangeBeforeMinimum> = store.Table(),
}

pub data PipeBeforeMinimum {
  details: Details,
  defects: List<Defect> = [],
  defects_found: Int = 0,
  answers: List<AnswerBeforeMinimum> = [],
  lapsed: List<AnswerBeforeMinimum> = [],
  stage: Stage = :inspected,
  moves: Int = 0,
  repairs: List<RepairBeforeMinimum> = [],
  has_inherited_name: Bool = false,
}

pub PipeBeforeMinimum is store.Row { version = 2 }

pub data AnswerBeforeMinimum { feet: Stretch, rate: Rate, choice: Choice, at: Moment }

pub data RepairBeforeMinimum {
  feet: Stretch,
  defects: List<Defect>,
  agreement: AnswerBeforeMinimum?,
  at: Moment,
  homeowner: Email,
}

pub data TermsBeforeMinimum { gap: Gap, rate: Rate }

pub data TermsChangeBeforeMinimum {
  at: Moment,
  admin_email: Text,
  was: TermsBeforeMinimum,
  now: TermsBeforeMinimum,
}

pub fn PipeBeforeMinimum.new(pipe: Pipe) -> PipeBeforeMinimum {
  Pipe { details, defects, defects_found, stage, moves, has_inherited_name, .. } = pipe
  PipeBeforeMinimum {
    details,
    defects,
    defects_found,
    answers: pipe.answers.map(without_minimum),
    lapsed: pipe.lapsed.map(without_minimum),
    stage,
    moves,
    repairs: pipe.repairs.map(it => RepairBeforeMinimum {
      feet: it.feet,
      defects: it.defects,
      agreement: it.agreement.map(without_minimum),
      at: it.at,
      homeowner: it.homeowner,
    }),
    has_inherited_name,
  }
}

fn without_minimum(answer: Answer) -> AnswerBeforeMinimum {
  Answer { feet, rate, choice, at, .. } = answer
  AnswerBeforeMinimum { feet, rate, choice, at }
}

// ## The last release before U+2800 and control characters were invisible (30b8721)

pub data BeforeInvisibleText {
  pipes: store.Table<Text, Private<Pipe>> = store.Table(),
  bills: Bills = store.Table(),
}

// ## Each is a store that has no rules

pub FirstRelease is store.Tables
pub BeforeBills is store.Tables
pub BeforeMinimum is store.Tables
pub BeforeInvisibleText is store.Tables

pub FirstRelease is saved_state.Stored {
  fn rules(_before: FirstRelease, _after: FirstRelease, edit _tx: saved_state.Tx) {}
}

pub BeforeBills is saved_state.Stored {
  fn rules(_before: BeforeBills, _after: BeforeBills, edit _tx: saved_state.Tx) {}
}

pub BeforeMinimum is saved_state.Stored {
  fn rules(_before: BeforeMinimum, _after: BeforeMinimum, edit _tx: saved_state.Tx) {}
}

pub BeforeInvisibleText is saved_state.Stored {
  fn rules(_before: BeforeInvisibleText, _after: BeforeInvisibleText, edit _tx: saved_state.Tx) {}
}
