// A homeowner's own bills, for their first screen.
import locale
import extra/data_table { column }
import ../../src/bill_lists { OwnBills, Row, Totals }
import ./bill_screen { StatusBadge }
import ./words { dollars }

fn columns() -> List<data_table.Column> {
  [
    column("number", "Bill", sortable: false),
    column("address", "Address", sortable: false, cell_class: "wrap"),
    column("due", "Due", sortable: false),
    column("status", "Status", sortable: false),
    column("amount", "Billed", sortable: false),
    column("balance", "Balance", sortable: false),
  ]
}

pub view OwnBillTable(bills: OwnBills) {
  live table = data_table.table(bills.rows, row => "{row.number}", columns())

  <p class="alert" class.danger={bills.totals.overdue > 0}>{what_is_owed(bills.totals)}</p>
  <data_table.Table table={@table} label="Your bills">
    view cell(row, field) { <Cell row={row} field={field}/> }
  </data_table.Table>
  if @table.page_count > 1 { <data_table.Footer table={@table}/> }
}

fn what_is_owed(totals: Totals) -> Text {
  if totals.owed == 0 { return "You owe nothing." }
  overdue = if totals.overdue == 0 { "none" } else { dollars(totals.overdue) }
  "You owe {dollars(totals.owed)}, of which {overdue} is overdue."
}

view Cell(row: Row, field: Str) {
  match field {
    "number" => <a class="row-link" href="/bills/{row.number}">"Bill {row.number}"</a>
    "address" => "{row.address}"
    "due" => "{locale.moment_date(row.due)}"
    "status" => <StatusBadge status={row.status}/>
    "amount" => "{dollars(row.amount)}"
    else => "{dollars(row.balance)}"
  }
}
