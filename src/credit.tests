import tasks
import server/scenarios
import ./account { joined, signed_in }
import ./bills { read_bill }
import ./entries { pay_bill, reverse_entry, seen_bill, waive_bill }
import ./findings { inspect }
import ./helpers/clock { at, jump_to }
import ./helpers/counties { anns_bill, anns_second_pipe, bill_for }
import ./history
import ./ledger { Amount }
import ./main { play }
import ./offers { agree_to, decline_offer, first_choice, seen_offer }
import ./pipe { Details, crack_at, elm_st }
import ./pipes { set_details }
import ./trench { finish_dig, open_trench }

with scenarios

test "an overdue bill stops new agreements from its due moment until its last cent is paid" {
  play(() => {
    id = anns_second_pipe()
    jump_to(at("07-01T08:59"))
    (crew, ann) = (signed_in("admin"), signed_in("ann"))
    expect read_bill(ann).status is :not_yet_due
    withdrawing = Server.offers.decline(id, seen_offer(ann, id, 1))
    lines = ann.send(Server.history.latest(id, 99))

    jump_to(read_bill(ann).bill.due)
    expect read_bill(ann).status is :overdue
    expect agree_to(ann, id) fails e and e.message.starts_with("Bill 1 is overdue.")
    agree_to(ann, id, 1)
    expect ann.send(Server.history.latest(id, 99)) == lines
    expect seen_offer(ann, id, 1).value.choice == :agreed
    ann.send(withdrawing)
    decline_offer(ann, id)

    pay_bill(crew, 739.99)
    expect agree_to(ann, id) fails e and e.message.starts_with("Bill 1 is overdue.")
    pay_bill(crew, 0.01)
    agree_to(ann, id)

    // The check bounces, but what she has agreed to is still dug and billed.
    reverse_entry(crew, 0)
    expect agree_to(ann, id, 1) fails e and e.message.starts_with("Bill 1 is overdue.")
    open_trench(crew, id)
    finish_dig(crew, id)
    expect read_bill(ann, 2).balance == 185
  })
}

test "the refusal names the overdue bill that was due first" {
  play(() => {
    id = anns_second_pipe()
    for (day, address) in [("05-31", "2 Oak St"), ("06-02", "3 Oak St")] {
      jump_to(at("{day}T09:00"))
      bill_for(signed_in("admin"), signed_in("ann"), Details { ..elm_st("ann"), address }, [5])
    }

    jump_to(at("07-09T09:00"))
    (admin, ann) = (signed_in("admin"), signed_in("ann"))
    for number in [2, 1, 3] {
      expect agree_to(ann, id) fails e and e.message.starts_with("Bill {number} is overdue.")
      waive_bill(admin, Amount(read_bill(admin, number).balance), number)
    }

    agree_to(ann, id)
  })
}

test "an overdue bill follows the seller to her next pipe, and doesn't hold up the buyer" {
  play(() => {
    ((admin, _, id), _) = (anns_bill(), joined("bo"))
    set_details(admin, id, elm_st("bo"))
    jump_to(at("07-02T09:00"))
    (crew, bo) = (signed_in("admin"), signed_in("bo"))
    crew.send(Server.findings.record(id, crack_at(5)))
    agree_to(bo, id)
    expect seen_offer(bo, id).value.price == 185
    expect agree_to(signed_in("ann"), inspect(crew, "ann", [5])) fails e
      and e.message.starts_with("Bill 1 is overdue.")
  })
}

test "an agreement that races a reversal is saved just if it's accepted" {
  play(() => {
    id = anns_second_pipe()
    pay_bill(signed_in("admin"), 740)
    jump_to(at("07-02T09:00"))
    (admin, ann) = (signed_in("admin"), signed_in("ann"))
    agreeing = Server.offers.agree(id, seen_offer(ann, id))
    reversing = Server.entries.undo(1, seen_bill(admin), 0, "bounced")
    replies = simulate(only: [], () => tasks.map_index(2, i => {
      if i == 0 { ann.post_call(agreeing) } else { admin.post_call(reversing) }
    }))

    expect replies[1].status() == 200 and read_bill(ann).status is :overdue
    if first_choice(ann, id) == :agreed {
      expect replies[0].status() == 200
      expect seen_offer(ann, id).value.answered_at is some(agreed_at)
        and agreed_at <= read_bill(ann).lines[1].at
    } else {
      expect replies[0].contains("Bill 1 is overdue.")
    }
  })
}
