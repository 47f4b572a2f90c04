import server/scenarios { checkpoint, kill, start, wait }
import ../../share/feet { Foot }
import ../../share/terms { Terms }
import ../account { joined, signed_in }
import ../bills { gist, read_bill }
import ../findings { inspect }
import ../helpers/clock { at, jump_to }
import ../main { play }
import ../offers { agree_to }
import ../pipe { Pipe, agreement, crack_at, elm_st, sample_details }
import ../trench { finish_dig, open_trench }
import ./fakes { BeforeBills, PipeBeforeMinimum, save_as }

with scenarios

fn dig_up(edit pipe: Pipe, cracks: [Foot], finished_at: Str) {
  for foot in cracks { pipe.record(crack_at(foot)) }
  for feet in pipe.offers(10) { pipe.give_answer(agreement(feet)) }
  _ = pipe.finish(pipe.digs(10)[0], Terms { gap: 10, rate: 185 }, at(finished_at))
}

fn save_earlier_charges(has_cy: Bool) {
  var elm = Pipe { details: elm_st("ann"), stage: :open }
  dig_up(edit elm, [36, 44], "01-12T10:00")
  elm.set_details(elm_st("bo"))
  dig_up(edit elm, [70], "02-03T10:00")
  dig_up(edit elm, [12], "02-03T11:00")
  var pipes: List<Pipe> = [elm]

  // Her pipe comes first by its id, and her charge is between the other two.
  if has_cy {
    pipes.insert(0, Pipe { details: sample_details("cy"), stage: :open })
    dig_up(edit pipes[0], [5, 6], "01-20T10:00")
  }

  save_as<BeforeBills>((db, _) => {
    for i, pipe in pipes {
      db.pipes.insert("{i}", Private(pipe.owner(), PipeBeforeMinimum(pipe)))
    }
  })
}

// Plays a scene on charges that have no bills, from June 1 at 9:00, before the server has started.
pub fn play_unbilled(has_cy: Bool = false, scene: fn()) {
  play(autostart: false, () => {
    save_earlier_charges(has_cy)
    jump_to(at("06-01T09:00"))
    scene()
  })
}

test "earlier charges get their bills once, with no mail, and are due 30 days from that start" {
  play_unbilled(() => {
    since = checkpoint()
    start([])
    wait(1h)
    expect since.outgoing_calls("MAIL").is_empty()
    issued = [1, 2].map(number => read_bill(signed_in("admin"), number))
    expect issued.map(gist) == [
      "1: ann@example.com, 12 Elm St, 36–40 ft at 185.00 is 740.00",
      "2: bo@example.com, 12 Elm St, 12–13 ft at 185.00 is 185.00",
    ]

    for statement in issued { expect 0s <= statement.bill.due - at("07-01T09:00") < 1s }

    kill()
    jump_to(at("06-10T09:00"))
    start([])
    (crew, di) = (signed_in("admin"), joined("di"))
    expect [1, 2].map(number => read_bill(crew, number)) == issued
    expect read_bill(crew, 3) fails e and e.kind is :not_found

    id = inspect(crew, "di", [3])
    agree_to(di, id)
    open_trench(crew, id)
    finish_dig(crew, id)
    expect read_bill(crew, 3).to == "di@example.com"
  })
}

test "earlier charges are billed in the order that they were finished, across pipes" {
  play_unbilled(has_cy: true, () => {
    start([])
    crew = signed_in("admin")
    expect [1, 2, 3].map(number => read_bill(crew, number).to)
      == ["ann@example.com", "cy@example.com", "bo@example.com"]
  })
}

test "a crash during the first start loses no bill and adds none" {
  play_unbilled(() => {
    simulate(() => start([]))
    start([])
    crew = signed_in("admin")
    expect [1, 2].map(number => read_bill(crew, number).bill.amount) == [740, 185]
    expect read_bill(crew, 3) fails e and e.kind is :not_found
  })
}
