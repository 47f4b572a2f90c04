// One bill, with its entries and its balance. It's fit to print.
import calls { Seen }
import icons { Icon }
import locale
import ../../share/bill_labels { Status }
import ../../share/terms { is_minimum_charge }
import ../../src/bills { Line, Revision, Statement }
import ./entry_forms { EntryForms, ReverseButton }
import ./layout { Shell }
import ./words { dollars }

view BillScreen(number: Int) at "/bills/{number}" in Shell {
  live statement = await Server.bills.statement(number)
  live decision = calls.deciding_on(@statement.revision)

  <title>"Bill {number}"</title>
  <header>
    <hgroup><h1>"Bill {number}"</h1><p>"From the county, for a sewer repair"</p></hgroup>
    <button class="no-print" on.click={Window.print()}><Icon name={icons.printer}/>"Print"</button>
  </header>
  <Particulars statement={@statement}/>
  <dl class="stats money">
    <div><dt>"Billed"</dt><dd>{dollars(@statement.bill.amount)}</dd></div>
    <div><dt>"Paid"</dt><dd>{dollars(@statement.credits.paid)}</dd></div>
    <div><dt>"Waived"</dt><dd>{dollars(@statement.credits.waived)}</dd></div>
    <div><dt>"Balance"</dt><dd>{dollars(@statement.balance)}</dd></div>
  </dl>
  <h2>"Entries"</h2>
  if @statement.lines.is_empty() { <p class="empty">"No payment has been recorded."</p> }
  <ol class="list entries">
    for line in @statement.lines {
      <EntryRow statement={@statement} line={line} seen={@decision.seen}/>
    }
  </ol>
  if @statement.may_record and @statement.balance > 0 {
    <EntryForms number={number} seen={@decision.seen} may_waive={@statement.may_adjust}/>
  }
}

pub view StatusBadge(status: Status) { <span class="badge {status.tone}">{status.label}</span> }

view Particulars(statement: Statement) {
  live bill = statement.bill

  <dl class="card particulars">
    <div><dt>"To"</dt><dd>{statement.to}</dd></div>
    <div><dt>"Street address"</dt><dd>{@bill.address}</dd></div>
    <div>
      <dt>"Private feet repaired"</dt>
      <dd>
        "{@bill.feet.label()}: {@bill.feet.length()} ft"
        if is_minimum_charge(@bill.amount, @bill.feet, @bill.rate) {
          " · Minimum charge {dollars(@bill.amount)}"
        } else {
          " × {dollars(@bill.rate)}"
        }
      </dd>
    </div>
    <div><dt>"Issued"</dt><dd>{locale.date_time(@bill.issued_at)}</dd></div>
    <div><dt>"Due"</dt><dd>{locale.date_time(@bill.due)}</dd></div>
    <div><dt>"Status"</dt><dd><StatusBadge status={statement.status}/></dd></div>
  </dl>
}

view EntryRow(statement: Statement, line: Line, seen: Seen<Revision>) {
  live title = "{line.position + 1}. {describe(line, statement.lines)}"

  <li>
    <div>
      <strong>{@title}</strong>
      <p>{line.reason}</p>
      <small>"{locale.date_time(line.at)} · {line.author}"</small>
    </div>
    if line.is_reversed {
      <span class="status warning">"Reversed"</span>
    } else if statement.may_adjust and line.action is not :reversal(_) {
      <ReverseButton
        number={statement.bill.number}
        position={line.position}
        title={@title}
        seen={seen}
      />
    }
  </li>
}

fn describe(line: Line, lines: [Line]) -> Text {
  match line.action {
    :payment(amount) => "Payment of {dollars(amount)}"
    :waiver(amount) => "Waiver of {dollars(amount)}"
    :reversal(position) => "Reversal of entry {position + 1} ({describe(lines[position], lines)})"
  }
}
