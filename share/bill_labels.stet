// How a bill stands, which the crew's table can be filtered by.

pub table Status | label: Str    | tone: Literal {
  overdue        | "Overdue"     | "danger"
  not_yet_due    | "Not yet due" | "primary"
  settled        | "Settled"     | "success"
}
