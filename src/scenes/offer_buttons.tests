import test_tabs { css }
import server/scenarios { becomes_true, wait }
import ../../share/refusals
import ../account { signed_in }
import ../entries { pay_bill }
import ../findings
import ../helpers/clock { at, jump_to }
import ../helpers/counties { anns_pipe, anns_second_pipe }
import ../helpers/screens { badges, totals }
import ../main { play }
import ../offers { agree_to, first_choice, seen_offer }
import ../pipe { crack_at }
import ../trench { finish_dig, open_trench }

with scenarios, test_tabs

test "a homeowner agrees to one dig, declines another, and then withdraws" {
  play(() => {
    (crew, ann, id) = anns_pipe()
    crew.send(Server.findings.record(id, crack_at(5)))
    tab = ann.open_tab("/pipes/{id}")
    tab.click("Agree to $740 for 36–40 ft")
    tab.click("Yes, I agree")
    expect badges(tab) == ["Needs your answer", "Agreed"]
    expect totals(tab) == ["5 ft", "5 ft", "$185", "$740"]

    tab.click("No thanks for 5–6 ft")
    tab.click("Withdraw for 36–40 ft")
    tab.click("Yes, withdraw")
    expect badges(tab) == ["Declined", "Declined"] and totals(tab) == ["5 ft", "5 ft", "$0", "$0"]
    expect not crew.open_tab("/pipes/{id}").is_visible("Agree to $740 for 36–40 ft")
  })
}

test "a homeowner sees their agreement lapse, with both prices, and agrees again" {
  play(() => {
    (crew, ann, id) = anns_pipe()
    agree_to(ann, id)
    tab = ann.open_tab("/pipes/{id}")
    crew.send(Server.findings.record(id, crack_at(30)))
    expect becomes_true(15s, () => badges(tab) == ["Agreement lapsed"])
    expect tab.texts(css(".dig .alert")) == [
      "The agreement to pay $740 for 36–40 ft has lapsed, because the dig changed. The price is now $1,850.",
    ]

    tab.reload()
    tab.click("Agree to $1,850 for 30–40 ft")
    tab.click("Yes, I agree")
    expect badges(tab) == ["Agreed"] and tab.count(css(".dig .alert")) == 0
  })
}

test "a price that changes while the homeowner is confirming isn't agreed to" {
  play(() => {
    (crew, ann, id) = anns_pipe()
    crew.send(Server.findings.record(id, crack_at(20)))
    tab = ann.open_tab("/pipes/{id}")
    tab.click("Agree to $185 for 20–21 ft")
    crew.send(Server.findings.record(id, crack_at(23)))
    wait(3s)
    tab.click("Yes, I agree")
    expect first_choice(ann, id) is none and tab.has_text(css("body"), "changed since")
  })
}

test "the question is taken back if its dig is merged into another" {
  play(() => {
    (crew, ann, id) = anns_pipe()
    crew.send(Server.findings.record(id, crack_at(20)))
    tab = ann.open_tab("/pipes/{id}")
    tab.click("Agree to $185 for 20–21 ft")
    crew.send(Server.findings.record(id, crack_at(28)))
    wait(3s)
    expect not tab.is_visible("Yes, I agree") and tab.is_visible("Agree to $3,700 for 20–40 ft")
  })
}

test "an agreement whose reply is lost is saved, and shown with no error" {
  set_time_limit(3m)
  play(() => {
    (_, ann, id) = anns_pipe()
    tab = ann.open_tab("/pipes/{id}")
    tab.click("Agree to $740 for 36–40 ft")
    tab.set_network(:lost_reply(1))
    tab.click("Yes, I agree")
    wait(35s)
    expect badges(tab) == ["Agreed"] and not tab.has_text(css("body"), "changed since")
  })
}

test "a dig's card tells the homeowner and the crew how many of its feet were repaired before" {
  play(() => {
    (crew, ann, id) = anns_pipe([30, 36])
    agree_to(ann, id)
    open_trench(crew, id)
    finish_dig(crew, id)
    for foot in [29, 37, 5] { crew.send(Server.findings.record(id, crack_at(foot))) }
    for person in [ann, crew] {
      tab = person.open_tab("/pipes/{id}")
      expect tab.texts(css("h3")) == ["Dig at 5–6 ft", "Dig at 29–38 ft", "Dig at 30–37 ft"]
      expect tab.texts(css(".shares dd b")) == ["$185", "$1,665", "$1,295"]
      expect tab.count(css(".dig .alert")) == 1
      expect tab.texts(css("#dig-3 .alert")) == [
        "This dig crosses a finished one, so 7 of its private feet were repaired before. It's still priced for all its private feet.",
      ]
    }
  })
}

test "a late agreement isn't taken for feet that have since been repaired" {
  play(() => {
    (crew, ann, id) = anns_pipe()
    open_trench(crew, id)
    late = Server.offers.agree(id, seen_offer(ann, id))
    agree_to(ann, id)
    finish_dig(crew, id)
    for foot in [36, 44] { crew.send(Server.findings.record(id, crack_at(foot))) }
    expect ann.send(late) fails e and e.message.starts_with("This offer has changed")
  })
}

test "an offer says beforehand that a bill is overdue, but only to its homeowner" {
  play(() => {
    id = anns_second_pipe()
    jump_to(at("07-01T08:59"))
    (crew, ann) = (signed_in("admin"), signed_in("ann"))
    tab = ann.open_tab("/pipes/{id}")
    expect tab.count(css(".dig .alert")) == 0
    expect becomes_true(65s, () => tab.count(css(".dig .alert")) == 1)
    expect tab.has_text(css("#dig-1 .alert"), "Bill 1 is overdue. You can't make a new agreement")
    expect tab.attribute("See the overdue bill", "href") == "/bills/1"
    expect crew.open_tab("/pipes/{id}").count(css(".dig .alert")) == 0

    tab.click("Agree to $185 for 12–13 ft")
    tab.click("Yes, I agree")
    expect tab.is_visible(refusals.overdue_bill(1)) and first_choice(ann, id) is none
    tab.click("Withdraw for 30–31 ft")
    tab.click("Yes, withdraw")
    expect badges(tab) == ["Needs your answer", "Declined"] and tab.count(css(".dig .alert")) == 2
    pay_bill(crew, 740)
    expect becomes_true(15s, () => tab.count(css(".dig .alert")) == 0)
  })
}
