// The crew's overview of every pipe.
import icons { Icon }
import locale
import extra/data_table { DataTable, FilterOption, Query, column }
import ../../share/board_labels { Phase, Reply }
import ../../src/board { Board, Row }
import ./job_panel { is_past }
import ./words { dollars }

fn columns() -> List<data_table.Column> {
  phases = Phase.all.map(phase => FilterOption { value: phase.name, label: phase.label })
  replies = Reply.all.map(reply => FilterOption { value: reply.name, label: reply.label })
  [
    column("address", "Address", cell_class: "wrap"),
    column("strip", "Unfinished digs", has_data: false),
    column("phase", "Stage", options: phases),
    column("reply", "Answer", options: replies),
    column("feet_to_dig", "To dig"),
    column("owed", "Homeowner pays"),
  ]
}

pub view BoardTable(board: Board, query: Query, on.query: Query) {
  live table = data_table.table(
    board.page.rows,
    row => row.id,
    columns(),
    query,
    default_sort: "phase",
    server_total: board.page.total,
    is_loading: board.page.query != query,
    on.query: on.query(value),
  )

  <header>
    <h1>"Pipes"</h1>
    <a class="button primary" href="/pipes/new"><Icon name={icons.plus}/>"Add a pipe"</a>
  </header>
  <dl class="stats">
    <div><dt>"Trenches open"</dt><dd>{board.open.with_commas()}</dd></div>
    <div><dt>"Jobs booked"</dt><dd>{board.booked.with_commas()}</dd></div>
    <div><dt>"Waiting on a homeowner"</dt><dd>{board.waiting.with_commas()}</dd></div>
    <div><dt>"Left to dig"</dt><dd>"{board.feet_to_dig.with_commas()} ft"</dd></div>
  </dl>
  <DataTable table={@table} label="Pipes" empty="Add a pipe when you begin its inspection.">
    view cell(row, field) { <Cell row={row} field={field}/> }
  </DataTable>
}

view Cell(row: Row, field: Str) {
  match field {
    "address" => {
      <a class="row-link" href="/pipes/{row.id}">{row.address}</a>
      <small class="muted owner">{row.owner_name}</small>
    }
    "strip" => <Strip row={row}/>
    "phase" => <PhaseCell row={row}/>
    "reply" => <span class="badge {row.reply.tone}">{row.reply.label}</span>
    "feet_to_dig" => "{row.feet_to_dig} ft"
    else => "{dollars(row.owed)}"
  }
}

view PhaseCell(row: Row) {
  var today = locale.local_date(Clock.now())

  match row.day {
    some(day) if is_past(day, @today) => <span class="status danger">
      "Was due {locale.date(day, :month_and_day)}"
    </span>
    some(day) => <span class="status primary">"Booked for {locale.date(day, :month_and_day)}"</span>
    none => <span class="status {row.phase.tone}">{row.phase.label}</span>
  }
}

// The pipe in miniature, measured in feet.
view Strip(row: Row) {
  <svg
    class="strip"
    viewBox="0 0 {row.length} 20"
    preserveAspectRatio="none"
    role="img"
    aria-label={row.unfinished.size.with_noun("unfinished dig", "unfinished digs")}
  >
    for dig in row.unfinished key dig.from {
      <rect class="dig" x={dig.from} width={dig.length()} height="20"/>
    }
    <rect class="private" y="7" width={row.county_line} height="6"/>
    <rect class="county" x={row.county_line} y="7" width={row.length - row.county_line} height="6"/>
  </svg>
}
