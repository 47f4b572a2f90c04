// The minimum charge, from the offer to the bill.
import tasks
import test_tabs { css }
import server/scenarios { TestClient, kill, start }
import ../../share/terms { Minimum, Usd }
import ../account { joined }
import ../bill_lists
import ../bills { gist, read_bill }
import ../county { change_terms, first_edit }
import ../events { Event }
import ../findings { digs, inspect }
import ../helpers/counties { anns_pipe }
import ../helpers/screens { totals }
import ../history
import ../main { play }
import ../offers { agree_to, decline_offer, first_choice, seen_offer }
import ../pipe { crack_at, sample_details }
import ../pipes { set_details }
import ../trench { book_day, finish_dig, open_trench }

with scenarios

fn prices(person: TestClient, id: Str) -> List<Usd?> {
  digs(person, id).map(dig => dig.private?.price)
}

fn last_event(person: TestClient, id: Str) -> Event {
  person.send(Server.history.latest(id, 1)).lines[0].event
}

test "the minimum raises only an offer on a dig that has no county foot" {
  play(() => {
    (admin, ann, id) = anns_pipe([12, 36, 44, 70])
    expect ann.send(Server.pipes.report(id)).totals.undecided == 925
    change_terms(admin, minimum: 900)
    expect prices(ann, id) == [900, 740, none]
    expect ann.send(Server.pipes.report(id)).totals.undecided == 1_640
    expect admin.send(Server.county.log()).map(line => (line.was.minimum, line.now.minimum))
      == [(0, 900)]
  })
}

test "a dig that ends at the county line has no county foot" {
  play(() => {
    (admin, ann, id) = anns_pipe([39], minimum: 900)
    expect prices(ann, id) == [900] and prices(admin, inspect(admin, "bo", [39, 40])) == [185]
  })
}

test "an agreement keeps its minimum, and is charged and billed at it" {
  play(() => {
    (admin, ann, id) = anns_pipe([12], minimum: 900)
    agree_to(ann, id)
    change_terms(admin, rate: 200, minimum: each(1_200, 0))
    expect admin.send(Server.county.log()).size == 2
    expect first_choice(ann, id) == :agreed and prices(ann, id) == [900]
    open_trench(admin, id)
    finish_dig(admin, id)
    for _ in 0..2 {
      expect last_event(ann, id) is :finished(_, charge) and charge == 900
      expect gist(read_bill(ann)) == "1: ann@example.com, 12 ann Lane, 12–13 ft at 185.00 is 900.00"
      expect ann.send(Server.pipes.report(id)).totals.charged == 900
      expect ann.send(Server.bill_lists.mine()).totals.owed == 900
      kill()
      start([])
    }
  })
}

test "an offer is out of date just if a new minimum has changed its price" {
  play(() => {
    (admin, ann, id) = anns_pipe([12, 36, 44])
    (lone, shared) = (seen_offer(ann, id, 0), seen_offer(ann, id, 1))
    change_terms(admin, minimum: 900)
    expect ann.send(Server.offers.agree(id, lone)) fails e
      and e.message.starts_with("This offer has changed")
    expect last_event(ann, id) is :found(_)
    agree_to(ann, id)
    expect last_event(ann, id) == :agreed(lone.value.feet, 900)
    ann.send(Server.offers.agree(id, shared))
    expect last_event(ann, id) == :agreed(shared.value.feet, 740)
  })
}

test "an agreement that races a new minimum is at the price that was shown, or is refused" {
  play(() => {
    (admin, ann, id) = anns_pipe([12])
    racing = [
      ann.new_call(Server.offers.agree(id, seen_offer(ann, id))),
      admin.new_call(Server.county.set_terms(first_edit(minimum: 900))),
    ]
    replies = simulate(only: [], () => tasks.map_index(2, i => racing[i].send()))
    sums = ann.send(Server.pipes.report(id)).totals
    expect (sums.agreed, sums.undecided)
      == if replies[0].status() < 300 { (185, 0) } else { (0, 900) }
  })
}

test "an agreement to the minimum lapses when a finding gives its dig a county foot" {
  play(() => {
    (admin, ann, id) = anns_pipe([39], minimum: 900)
    agree_to(ann, id)
    admin.send(Server.findings.record(id, crack_at(40)))
    expect first_choice(ann, id) is none and prices(ann, id) == [185]
    expect last_event(ann, id) is :lapsed(_, price) and price == 900
  })
}

test "a dig that loses its county foot lapses an agreement only by that agreement's own minimum" {
  play(() => {
    (then, now): (Minimum, Minimum) = each((900, 0), (900, 900), (185, 900), (0, 900))
    (admin, ann, id) = anns_pipe([39, 40], minimum: then)
    agree_to(ann, id)
    change_terms(admin, minimum: now)
    admin.send(Server.findings.remove(id, 2))
    expect (first_choice(ann, id) == :agreed) == (then <= 185)
    expect prices(ann, id) == [if then == 900 and now == 900 { 900 } else { 185 }]
  })
}

test "a gap that would change an agreed price is refused in an open trench, with its minimum" {
  play(() => {
    (admin, ann, id) = anns_pipe([39, 45], minimum: 900)
    agree_to(ann, id)
    open_trench(admin, id)
    impact = admin.send(Server.county.impact(5))
    expect (impact.lapsing, impact.trenches_in_the_way) == (1, 1)
    expect change_terms(admin, gap: 5, minimum: 1_000) fails e
      and e.message.contains("in 1 open trench.")
    expect admin.send(Server.county.current_terms()).minimum == 900

    book_day(admin, id, "2027-03-09")
    change_terms(admin, gap: 5, minimum: 1_000)
    expect first_choice(ann, id) is none and prices(ann, id) == [1_000, none]
  })
}

test "a declined offer stays declined when only its price changes" {
  play(() => {
    (admin, ann, id) = anns_pipe([39], minimum: 900)
    decline_offer(ann, id)
    admin.send(Server.findings.record(id, crack_at(40)))
    expect first_choice(ann, id) == :declined and prices(ann, id) == [185]
  })
}

test "a finding that leaves a dig at the agreed minimum leaves its agreement standing"
    with test_tabs {
  set_time_limit(2m)
  play(() => {
    (admin, ann, id) = anns_pipe([12], minimum: 900)
    tab = ann.open_tab("/pipes/{id}")
    tab.click("Agree to $900 for 12–13 ft")
    expect tab.has_text(
      css("dialog"),
      "12–13 ft, and any feet that a new finding adds at the same price.",
    )
    tab.click("Yes, I agree")
    change_terms(admin, minimum: each(0, 900, 1_200))
    open_trench(admin, id)
    for foot in [14, 11] { admin.send(Server.findings.record(id, crack_at(foot))) }
    expect first_choice(ann, id) == :agreed and prices(ann, id) == [900]
    tab.reload()
    expect tab.texts(css(".timeline p"))[..4] == [
      "The agreement to $900 now covers 11–15 ft, at the same price.",
      "Found: Crack at 11 ft.",
      "The agreement to $900 now covers 12–15 ft, at the same price.",
      "Found: Crack at 14 ft.",
    ]

    finish_dig(admin, id)
    expect gist(read_bill(ann)) == "1: ann@example.com, 12 ann Lane, 11–15 ft at 185.00 is 900.00"
  })
}

test "a finding that takes a dig past the agreed minimum lapses its agreement" {
  play(() => {
    (admin, ann, id) = anns_pipe([12], minimum: 900)
    agree_to(ann, id)
    change_terms(admin, minimum: 1_200)
    admin.send(Server.findings.record(id, crack_at(16)))
    expect first_choice(ann, id) is none and prices(ann, id) == [1_200]
    expect digs(ann, id)[0].lapses.map(lapse => lapse.price) == [900]
  })
}

test "a finding that joins two digs at the minimum lapses an agreement if both were answered" {
  play(() => {
    (admin, ann, id) = anns_pipe([5, 20], minimum: 5_000)
    agree_to(ann, id)
    second = each("unanswered", "agreed", "declined", "lapsed")
    if second is "agreed" | "lapsed" { agree_to(ann, id, 1) }
    if second == "declined" { decline_offer(ann, id, 1) }
    if second == "lapsed" {
      admin.send(Server.findings.record(id, crack_at(21)))
      admin.send(Server.findings.remove(id, 3))
      expect digs(ann, id)[1].lapses.size == 1
    }

    admin.send(Server.findings.record(id, crack_at(12)))
    stands = second is "unanswered" | "lapsed"
    expect (first_choice(ann, id) == :agreed) == stands and prices(ann, id) == [5_000]
    expect digs(ann, id)[0].lapses.is_empty() == stands
  })
}

test "a new gap that adds feet lapses an agreement, even at the same price" {
  play(() => {
    (admin, ann, id) = anns_pipe([5, 20], minimum: 5_000)
    agree_to(ann, id)
    change_terms(admin, gap: 20)
    expect first_choice(ann, id) is none and prices(ann, id) == [5_000]
  })
}

// ## The screens

test "a card is marked just where the minimum is more than its feet come to" with test_tabs {
  set_time_limit(2m)
  play(() => {
    (admin, ann, id) = anns_pipe([2, 5, 20, 24])
    tab = ann.open_tab("/pipes/{id}")
    cases: List<(Minimum, Text, Text, Text)> = [
      (900, "4 ft · Minimum charge $900", "5 ft × $185 = $925", "$1,825"),
      (925, "4 ft · Minimum charge $925", "5 ft × $185 = $925", "$1,850"),
      (925.01, "4 ft · Minimum charge $925.01", "5 ft · Minimum charge $925.01", "$1,850.02"),
    ]

    for (minimum, first, second, to_decide) in cases {
      change_terms(admin, minimum: minimum)
      tab.reload()
      expect tab.texts(css(".shares dd")) == [first, second] and totals(tab)[2] == to_decide
    }
  })
}

test "How this works gives the minimum only while there is one" with test_tabs {
  play(() => {
    (admin, ann, id) = anns_pipe([12], minimum: 10_000)
    tab = ann.open_tab("/pipes/{id}")
    expect tab.is_visible("Agree to $10,000 for 12–13 ft")
    expect tab.screen().contains("Each dig that has no county foot costs at least $10,000,")
    change_terms(admin, minimum: 0)
    tab.reload()
    expect tab.is_visible("Agree to $185 for 12–13 ft")
    expect not tab.screen().lower_ascii().contains("minimum")
  })
}

test "a bill and its dig still say Minimum charge after a new minimum and a sale" with test_tabs {
  set_time_limit(2m)
  play(() => {
    (admin, ann, id) = anns_pipe([12], minimum: 900)
    agree_to(ann, id)
    open_trench(admin, id)
    finish_dig(admin, id)
    change_terms(admin, rate: 1_000, minimum: 0)
    tab = ann.open_tab("/pipes/{id}")
    expect tab.texts(css(".shares dd")) == ["1 ft · Minimum charge $900"]
    expect tab.is_visible("Repaired 12–13 ft, with a charge of $900.")
    tab.click("See bill 1")
    expect tab.texts(css(".particulars dd"))[2] == "12–13 ft: 1 ft · Minimum charge $900"
    expect totals(tab) == ["$900", "$0", "$0", "$900"]

    set_details(admin, id, sample_details("bo"))
    expect joined("bo").open_tab("/pipes/{id}").texts(css(".shares dd"))
      == ["Minimum charge $900, charged to an earlier homeowner"]
  })
}
