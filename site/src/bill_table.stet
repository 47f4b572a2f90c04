// The crew's screen of bills, and a homeowner's own bills for their first screen.
import locale
import extra/data_table { DataTable, FilterOption, Query, column }
import ../../share/bill_labels { Status }
import ../../src/bill_lists { OwnBills, Row, Totals }
import ./bill_screen { StatusBadge }
import ./layout { Shell }
import ./words { dollars }

// The rows are always in the order that they're due.
fn columns() -> List<data_table.Column> {
  statuses = Status.all.map(status => FilterOption { value: status.name, label: status.label })
  [
    column("number", "Bill", sortable: false),
    column("address", "Address", sortable: false, cell_class: "wrap"),
    column("to", "To", sortable: false, cell_class: "wrap"),
    column("due", "Due", sortable: false),
    column("status", "Status", sortable: false, options: statuses),
    column("amount", "Billed", sortable: false),
    column("balance", "Balance", sortable: false),
  ]
}

view BillsScreen(
  edit search: Text = "",
  edit filter: Text = "",
  edit page: Int = 1,
  edit page_size: Int = 25,
) at "/bills" in Shell {
  live query = Query { search: @search, filter: @filter, page: @page, page_size: @page_size }
  live overview = await Server.bill_lists.overview(Query {
    search: @search,
    filter: @filter,
    page: @page,
    page_size: @page_size,
  })

  live totals = @overview.totals
  live table = data_table.table(
    @overview.page.rows,
    row => "{row.number}",
    columns(),
    @query,
    server_total: @overview.page.total,
    is_loading: @overview.page.query != @query,
    on.query: (@search, @filter, _, @page, @page_size) = value.parts(),
  )

  <title>"Bills"</title>
  <h1>"Bills"</h1>
  <dl class="stats money">
    <div><dt>"Billed"</dt><dd>{dollars(@totals.billed)}</dd></div>
    <div><dt>"Paid"</dt><dd>{dollars(@totals.paid)}</dd></div>
    <div><dt>"Waived"</dt><dd>{dollars(@totals.waived)}</dd></div>
    <div><dt>"Owed"</dt><dd>{dollars(@totals.owed)}</dd></div>
    <div><dt>"Overdue"</dt><dd>{dollars(@totals.overdue)}</dd></div>
  </dl>
  <DataTable table={@table} label="Bills" empty="Finishing a dig with a charge issues a bill.">
    view cell(row, field) { <Cell row={row} field={field}/> }
  </DataTable>
}

pub view OwnBillTable(bills: OwnBills) {
  live own_columns = columns().filter(it => it.field != "to")
  live table = data_table.table(bills.rows, row => "{row.number}", @own_columns)

  <p class="alert" class.danger={bills.totals.overdue > 0}>{what_is_owed(bills.totals)}</p>
  <data_table.Table table={@table} label="Your bills">
    view cell(row, field) { <Cell row={row} field={field}/> }
  </data_table.Table>
  if @table.page_count > 1 { <data_table.Footer table={@table}/> }
}

fn what_is_owed(totals: Totals) -> Text {
  if totals.owed == 0 { return "You owe nothing." }
  overdue = if totals.overdue == 0 { "none" } else { dollars(totals.overdue) }
  "You owe {dollars(totals.owed)}, of which {overdue} is overdue."
}

view Cell(row: Row, field: Str) {
  match field {
    "number" => <a class="row-link" href="/bills/{row.number}">"Bill {row.number}"</a>
    "address" => <span class="address">{row.address}</span>
    "to" => <span class="address">{row.to}</span>
    "due" => "{locale.moment_date(row.due)}"
    "status" => <StatusBadge status={row.status}/>
    "amount" => "{dollars(row.amount)}"
    else => "{dollars(row.balance)}"
  }
}
