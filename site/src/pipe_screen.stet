// One pipe, for its homeowner or for the crew.
import icons { Icon }
import ../../src/bills
import ../../src/credit
import ../../src/history { LineCount }
import ../../src/pipes
import ../../src/report { Report }
import ./dig_card { DigCard }
import ./drawing { Drawing }
import ./finding_form { FindingForm }
import ./job_panel { JobPanel }
import ./layout { Shell }
import ./timeline { Timeline }
import ./words { dollars, whose }

// `entries` is how much of the history to show.
view PipeScreen(id: Text, edit entries: LineCount = 6) at "/pipes/{id}" in Shell {
  live report = await Server.pipes.report(id)
  live latest = await Server.history.latest(id, @entries)
  live links = await Server.bills.of_digs(id)
  live overdue_bill = await Server.credit.overdue_bill()
  live details = @report.details

  <title>{@details.address}</title>
  <header>
    <hgroup>
      <h1>{@details.address}</h1>
      <p>"{@details.owner_name} · {@details.owner_email} · {@details.length} ft to the main"</p>
    </hgroup>
    if not @report.is_mine {
      <a class="button no-print" href="/pipes/{id}/edit">
        <Icon name={icons.pencil}/>"Edit details"
      </a>
    }
  </header>
  <JobPanel report={@report}/>
  <PipeDrawing report={@report}/>
  <Totals report={@report}/>
  <div class="with-aside">
    <section class="stack digs">
      <h2>"Digs"</h2>
      if @report.digs.is_empty() {
        <p class="empty">"No defects have been recorded on this pipe."</p>
      }
      for i, dig in @report.digs {
        bill = @links.first_where(link => link.dig_id == dig.id)?.number
        <DigCard
          report={@report}
          dig={dig}
          number={i + 1}
          bill={bill}
          overdue_bill={@overdue_bill}
        />
      }
    </section>
    <aside class="stack" class.recording={not @report.is_mine}>
      if @report.is_mine { <HowItWorks report={@report}/> } else { <FindingForm report={@report}/> }
    </aside>
    <aside class="stack"><Timeline history={@latest} on.show_older={@entries += 50}/></aside>
  </div>
}

pub view PipeDrawing(report: Report) {
  <Drawing
    length={report.details.length}
    county_line={report.details.county_line}
    digs={report.digs}
    whose={whose(report)}
    pipe_id={report.id}
  />
}

view Totals(report: Report) {
  live totals = report.totals

  <dl class="stats">
    <div><dt>"County's feet in digs"</dt><dd>"{@totals.county_feet} ft"</dd></div>
    <div>
      <dt>
        if report.is_mine { "Your feet in digs" } else { "Private feet in digs" }
      </dt>
      <dd>"{@totals.private_feet} ft"</dd>
    </div>
    <div>
      <dt>
        if report.is_mine { "For you to decide" } else { "Awaiting an answer" }
      </dt>
      <dd>{dollars(@totals.undecided)}</dd>
    </div>
    <div>
      <dt>"Agreed, not yet dug"</dt>
      <dd>{dollars(@totals.agreed)}</dd>
    </div>
    if @totals.charged > 0 {
      <div><dt>"Charged for repairs"</dt><dd>{dollars(@totals.charged)}</dd></div>
    }
  </dl>
}

view HowItWorks(report: Report) {
  <h2>"How this works"</h2>
  <div class="card stack">
    <p>
      <b>"Whose is it? "</b>
      "The first {report.details.county_line} ft from your house are yours to maintain. The county pays for everything from there to the main."
    </p>
    <p>
      <b>"What's a dig? "</b>
      "Defects less than {report.terms.gap} ft apart are fixed in one hole, along with the pipe between them."
    </p>
    if report.terms.minimum > 0 {
      <p>
        <b>"Is there a minimum? "</b>
        "Each dig that has no county foot costs at least {dollars(report.terms.minimum)}, since we open that hole only for you. A dig that has any county foot is priced by the foot."
      </p>
    }
    <p>
      <b>"Do I have to pay? "</b>
      "Only if you agree. If a new finding changes your price, the agreement lapses and we ask you again."
    </p>
  </div>
}
