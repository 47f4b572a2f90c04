// The log of changes to the gap, the rate and the minimum, newest first.
import locale
import extra/data_table { column }
import ../../src/county { LogLine }
import ./words { dollars }

fn columns() -> List<data_table.Column> {
  [
    column("at", "When", sortable: false),
    column("admin_email", "Admin", sortable: false),
    column("gap", "Gap", has_data: false),
    column("rate", "Rate", has_data: false),
    column("minimum", "Minimum", has_data: false),
  ]
}

pub view TermsLog(lines: List<LogLine>) {
  live table = data_table.table(lines, line => "{line.number}", columns())

  <h2>"Changes"</h2>
  <data_table.Table table={@table} label="Changes" empty="No changes have been logged.">
    view cell(line, field) {
      match field {
        "at" => "{locale.date_time(line.at)}"
        "admin_email" => "{line.admin_email}"
        "gap" => "{from_to("{line.was.gap} ft", "{line.now.gap} ft")}"
        "rate" => "{from_to(dollars(line.was.rate), dollars(line.now.rate))}"
        else => "{from_to(dollars(line.was.minimum), dollars(line.now.minimum))}"
      }
    }
  </data_table.Table>
  <data_table.Footer table={@table}/>
}

fn from_to(was: Str, now: Str) -> Text {
  if was == now { "{was}, unchanged" } else { "{was} to {now}" }
}
