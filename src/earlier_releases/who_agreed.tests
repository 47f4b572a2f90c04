import ../pipe { sample_details }

// The history says that Ann agreed to a charge that was saved as Bo's. This gives it to `name`.
fn correcting(name: Str, is_billed: Bool = false, tamper: fn(edit Pipe)) -> Text {
  var before = State {}, pipe = Pipe { ..charged_pipe(), details: sample_details("bo") }
  pipe.repairs[1].homeowner = pipe.details.owner_email
  before.people.insert("ann", Person("Ann", "ann@example.com"))
  before.pipes.insert("1", Private(pipe.owner(), pipe))
  agreed = HistoryLine { event: :agreed(anns_feet, 740), at: Moment.epoch(), author_id: "ann" }
  before.history.insert(("1", 0), Private("1", agreed))
  for i, repair in pipe.repairs {
    before.history.insert(("1", i + 1), line_of(:finished(repair.feet, repair.agreement?.price())))
  }

  if is_billed { issue_bills(edit before, pipe) }
  pipe.repairs[1].homeowner = sample_details(name).owner_email
  tamper(edit pipe)
  verdict_on(before, "cruz", :admin, db => db.pipes.put("1", Private(pipe.owner(), pipe)))
}

test "a charge only goes to another address if that agreed to it, and there's no bill yet" {
  rule = "a finished dig never changes, and nor does whose it is"
  expect correcting("ann", _ => {}) == allowed
  expect correcting("cy", _ => {}) == rule
  expect correcting("ann", is_billed: true, _ => {}) == rule
  expect correcting("ann", pipe => pipe.repairs[1].feet.to = 46) == rule
}
