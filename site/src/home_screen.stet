// The first screen. The crew get their table, and everyone gets their own bills and pipes.
import extra/data_table { Query }
import ../../src/account
import ../../src/bill_lists
import ../../src/board
import ../../src/pipes
import ../../src/report { Report }
import ./bill_table { OwnBillTable }
import ./board_table { BoardTable }
import ./job_panel { StageSentence }
import ./layout { Shell }
import ./pipe_screen { PipeDrawing }
import ./words { dollars }

view HomeScreen(
  edit search: Text = "",
  edit filter: Text = "",
  edit sort: Text = "",
  edit page: Int = 1,
  edit page_size: Int = 25,
) at "/" in Shell {
  live me = await Server.account.me()
  live own = await Server.pipes.mine()
  live bills = await Server.bill_lists.mine()
  live has_bills = not @bills.rows.is_empty()
  live overview = await Server.board.overview(Query {
    search: @search,
    filter: @filter,
    sort: @sort,
    page: @page,
    page_size: @page_size,
  })

  if @me.is_crew {
    <BoardTable
      board={@overview}
      query={Query {
        search: @search,
        filter: @filter,
        sort: @sort,
        page: @page,
        page_size: @page_size,
      }}
      on.query={(@search, @filter, @sort, @page, @page_size) = value.parts()}
    />
    if @has_bills { <h2>"Your own bills"</h2><OwnBillTable bills={@bills}/> }
    if not @own.is_empty() { <h2>"Your own pipes"</h2> }
  } else {
    if @has_bills {
      <h1>"Your bills"</h1>
      <OwnBillTable bills={@bills}/>
      <h2>"Your pipes"</h2>
    } else {
      <h1>"Your pipes"</h1>
    }
    if @own.is_empty() {
      <p class="empty">
        "The county has no pipe under {@me.email}. Yours will appear here once the crew inspect it. If they've been already, ask them which email address they have."
      </p>
    }
  }
  for report in @own {
    <OwnPipe report={report} is_owing={@bills.totals.owed > 0}/>
  }
}

view OwnPipe(report: Report, is_owing: Bool) {
  live address = report.details.address

  <div class="card stack">
    <header class="row">
      <hgroup><h2>{@address}</h2><p><StageSentence stage={report.job.stage}/></p></hgroup>
      <a
        class="button primary end"
        href="/pipes/{report.id}"
        aria-label="See the report for {@address}"
      >
        "See the report"
      </a>
    </header>
    <p class="alert" class.warning={report.totals.undecided > 0}>{summary(report, is_owing)}</p>
    <PipeDrawing report={report}/>
  </div>
}

// The first thing that a homeowner wants to know is whether they have to act, or to pay.
fn summary(report: Report, is_owing: Bool) -> Text {
  totals = report.totals
  var sentences = List<Text>()
  if report.digs.any(dig => not dig.lapses.is_empty()) {
    sentences.push("An agreement has lapsed.")
  }

  if totals.undecided > 0 {
    sentences.push("Repairs that come to {dollars(totals.undecided)} need your answer.")
  }

  if totals.agreed > 0 {
    sentences.push("You've agreed to {dollars(totals.agreed)} of work to come.")
  }

  if totals.charged > 0 {
    sentences.push("Finished repairs came to {dollars(totals.charged)}.")
  }

  if not sentences.is_empty() { return sentences.join(" ") }
  "You have nothing to answer, and nothing to pay{if is_owing { " for this pipe" } else { "" }}."
}
