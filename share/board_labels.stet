// What the crew's table can be filtered by. Each has the most urgent first, which is how it sorts.

pub table Phase | label: Str    | tone: Literal {
  open          | "Trench open" | "warning"
  booked        | "Booked"      | "primary"
  inspected     | "Inspected"   | ""
  closed        | "Closed"      | "success"
}

pub table Reply | label: Str      | tone: Literal {
  lapsed        | "Lapsed"        | "danger"
  waiting       | "No answer yet" | "warning"
  agreed        | "Agreed"        | "success"
  not_agreed    | "Not taken up"  | ""
  not_needed    | "None needed"   | ""
}
