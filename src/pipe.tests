import ../share/feet { Foot }

// A pipe of 80 ft, of which the first 40 are the homeowner's.
pub fn sample_details(owner: Str) -> Details {
  Details {
    address: "12 {owner} Lane",
    owner_name: "{owner}",
    owner_email: Email.read("{owner}@example.com") else panic("that's an address"),
    length: 80,
    county_line: 40,
  }
}

pub fn crack_at(at: Foot) -> Finding { Finding { at, kind: :crack, severity: :moderate } }

pub fn sample_pipe(cracks: [Foot]) -> Pipe {
  var pipe = Pipe { details: sample_details("ann") }
  for foot in cracks { pipe.record(crack_at(foot)) }
  pipe
}

test "a defect has to be on the pipe" {
  expect sample_pipe([0, 79]).defects.size == 2
  expect sample_pipe([80]) fails e and e.message == "The pipe ends at 80 ft. Enter less than that."
}

test "a pipe holds 200 defects and no more" {
  var pipe = sample_pipe(List.filled(200, Foot(5)))
  expect pipe.record(crack_at(6)) fails e and e.message.contains("more than 200")
}

test "a removed defect's number isn't used again" {
  var pipe = sample_pipe([5, 6])
  _ = pipe.remove_defect(2)
  pipe.record(crack_at(7))
  expect pipe.defects.map(defect => defect.number) == [1, 3]
}

test "a pipe can't be made too short for its defects" {
  var pipe = sample_pipe([60])
  pipe.set_details(Details { ..pipe.details, length: 61 })
  expect pipe.set_details(Details { ..pipe.details, length: 60 }) fails e
    and e.message == "That would leave “Crack at 60 ft” off the pipe."
}
