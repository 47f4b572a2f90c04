import server/scenarios { checkpoint, kill, set_peer, start, wait }
import ./account { signed_in }
import ./bills { read_bill }
import ./earlier_releases/catch_up { play_unbilled }
import ./entries { pay_bill, reverse_entry, waive_bill }
import ./helpers/clock { at, jump_to }
import ./helpers/counties { anns_bill }
import ./main { play }
import ./notices { mail_from, subjects }
import ./pipe { elm_st }
import ./pipes { set_details }

with scenarios

const reminder = "Your sewer repair bill 1 is overdue"
const paid = "A payment was recorded on your sewer repair bill 1"
const reversed = "An entry was reversed on your sewer repair bill 1"

test "a bill gets one reminder as it comes due, at its own address, and never another" {
  play(() => {
    (admin, _, id) = anns_bill()
    pay_bill(admin, 739.99)
    if each(false, true) { set_details(admin, id, elm_st("bo")) }
    expect mail_from(() => jump_to(at("07-01T08:59"))) == ""
    since = checkpoint()
    expect mail_from(link: "/bills/1", () => wait(1m)) == "{reminder}."

    kill()
    start([])
    pay_bill(signed_in("admin"), 0.01)
    wait(5s)
    reverse_entry(signed_in("admin"), 0)
    wait(48h)
    expect subjects(since) == [reminder, paid, reversed]
    expect since.outgoing_calls("MAIL bo@example.com").is_empty()
  })
}

test "a settled bill gets no reminder, until a reversal makes it overdue" {
  play(() => {
    (admin, _, _) = anns_bill()
    pay_bill(admin, 500)
    waive_bill(admin, 240)
    wait(5s)
    since = checkpoint()
    jump_to(at("07-01T09:00"))
    wait(96h)
    expect subjects(since).is_empty()

    reverse_entry(signed_in("admin"), 0)
    overdue = read_bill(signed_in("ann"))
    expect overdue.status is :overdue and overdue.balance == 500
    wait(1h)
    expect subjects(since).sorted() == [reversed, reminder]
  })
}

test "a reminder that came due while the server was down goes at the next start" {
  play_unbilled(() => {
    start([])
    wait(5s)
    since = checkpoint()
    kill()
    jump_to(at("08-15T09:00"))
    start([])
    wait(1m)
    expect subjects(since) == [reminder] and since.outgoing_calls("MAIL bo@example.com").size == 1
  })
}

test "a reminder waits out a relay that's down, unless the bill is settled meanwhile" {
  play(() => {
    _ = anns_bill()
    wait(5s)
    since = checkpoint()
    set_peer("smtp", :down)
    jump_to(at("07-01T09:00"))
    wait(1m)
    is_settled = each(false, true)
    pay_bill(signed_in("admin"), if is_settled { 740 } else { 739.99 })
    set_peer("smtp", :ok)
    wait(30m)
    expect subjects(since).count(subject => subject == reminder) == if is_settled { 0 } else { 1 }
    expect subjects(since).has(paid)
  })
}
