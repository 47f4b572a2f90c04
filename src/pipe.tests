import ../share/feet { Foot }
import ../share/reasons { leaves_no_mark }

// A pipe of 80 ft, of which the first 40 are the homeowner's.
pub fn sample_details(owner: Str) -> Details {
  Details {
    address: "12 {owner} Lane",
    owner_name: "{owner}",
    owner_email: Email.read("{owner}@example.com") else panic("that's an address"),
    length: 80,
    county_line: 40,
  }
}

pub fn house(address: Str) -> Details {
  Details { ..sample_details("ann"), address: Address("{address}") }
}

pub fn elm_st(owner: Str) -> Details { Details { ..sample_details(owner), address: "12 Elm St" } }

pub fn crack_at(at: Foot) -> Finding { Finding { at, kind: :crack, severity: :moderate } }

pub fn sample_pipe(cracks: [Foot]) -> Pipe {
  var pipe = Pipe { details: sample_details("ann") }
  for foot in cracks { pipe.record(crack_at(foot)) }
  pipe
}

test "a defect has to be on the pipe" {
  expect sample_pipe([0, 79]).defects.size == 2
  expect sample_pipe([80]) fails e and e.message == "The pipe ends at 80 ft. Enter less than that."
}

test "a pipe holds 200 defects and no more" {
  var pipe = sample_pipe(List.filled(200, Foot(5)))
  expect pipe.record(crack_at(6)) fails e and e.message.contains("more than 200")
}

test "a removed defect's number isn't used again" {
  var pipe = sample_pipe([5, 6])
  _ = pipe.remove_defect(2)
  pipe.record(crack_at(7))
  expect pipe.defects.map(defect => defect.number) == [1, 3]
}

test "a pipe can't be made too short for its defects" {
  var pipe = sample_pipe([60])
  pipe.set_details(Details { ..pipe.details, length: 61 })
  expect pipe.set_details(Details { ..pipe.details, length: 60 }) fails e
    and e.message == "That would leave “Crack at 60 ft” off the pipe."
}

fn key_of(address: Str) -> Text { house(address).address_key() }

test "no kind of space makes an address different, and nor does a character that can't be seen" {
  for code in 0..0x1_0000 {
    c = Char.of(code) else continue
    if c.is_space() {
      expect key_of("{c}12{c}Elm {c}St{c}") == key_of("12 elm st")
    } else if leaves_no_mark(c) {
      expect key_of("{c}1{c}2 {c} Elm St{c}") == key_of("12 elm st")
    } else {
      expect key_of("12 Elm St{c}") != key_of("12 elm st")
    }
  }

  expect key_of("1 23rd St") != key_of("12 3rd St")
}

// ## Answers

pub fn agreement(feet: Stretch) -> Answer {
  Answer { feet, rate: 185, choice: :agreed, at: Moment.epoch() }
}

pub fn minimum_agreement(feet: Stretch, minimum: Minimum = 900) -> Answer {
  Answer { ..agreement(feet), minimum, is_at_minimum: true }
}

// A pipe whose homeowner has agreed to every offer, at a gap of 10 ft.
pub fn agreed_pipe(cracks: [Foot]) -> Pipe {
  var pipe = sample_pipe(cracks)
  for feet in pipe.offers(10) { pipe.give_answer(agreement(feet)) }
  pipe
}

type SampleFoot = Int where 0 <= it < 80

test "an agreement lapses just when a finding changes its price" (
  cracks: [SampleFoot; 5],
  found: SampleFoot,
) {
  before = agreed_pipe(cracks.map(foot => Foot(foot)))
  var after = copy before
  after.record(crack_at(found))
  lapsed = after.lapse_answers(10)
  for agreed in before.answers {
    feet = after.offers(10).first_where(it => it.has(agreed.feet.from)) else panic("digs only grow")
    is_same_price = terms.price(feet, 185) == agreed.price()
    expect after.answers.has(agreed) == is_same_price and lapsed.has(agreed) != is_same_price
  }
}

test "a finding that joins two agreed digs lapses both, until there's a new answer" {
  var pipe = agreed_pipe([5, 20])
  pipe.record(crack_at(12))
  expect pipe.lapse_answers(10).size == 2 and pipe.lapsed.size == 2
  pipe.give_answer(agreement(Stretch { from: 5, to: 21 }))
  expect pipe.lapsed.is_empty()
}

// ## Repairs

test "finishing an agreed dig digs all of it, and leaves the answers on either side" {
  var pipe = agreed_pipe([5, 15, 20, 30, 39, 44])
  pipe.give_answer(Answer { ..agreement(Stretch { from: 5, to: 6 }), choice: :declined })
  pipe.open_trench(10)
  repair = pipe.finish(Stretch { from: 15, to: 21 }, Terms { gap: 10, rate: 200 }, Moment.epoch())
  expect repair.feet.label() == "15–21 ft" and repair.agreement?.price() == 1_110
  expect pipe.lapse_answers(10).is_empty()
  expect pipe.offers(10).map(feet => pipe.answer_for(feet)?.choice) == [:declined, :agreed]
}
