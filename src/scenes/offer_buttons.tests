import test_tabs { BrowserTab, css }
import server/scenarios { becomes_true, wait }
import ../findings
import ../main { play }
import ../offers { agree_to, anns_pipe, first_choice }
import ../pipe { crack_at }
import ./pipe_screen { totals }

with scenarios, test_tabs

pub fn badges(tab: BrowserTab) -> List<Text> { tab.texts(css(".dig .badge")) }

test "a homeowner agrees to one dig, declines another, and then withdraws" {
  play(() => {
    (crew, ann, id) = anns_pipe()
    crew.send(Server.findings.record(id, crack_at(5)))
    tab = ann.open_tab("/pipes/{id}")
    tab.click("Agree to $740 for 36–40 ft")
    tab.click("Yes, I agree")
    expect badges(tab) == ["Needs your answer", "Agreed"]
    expect totals(tab) == ["5 ft", "5 ft", "$185", "$740"]

    tab.click("No thanks for 5–6 ft")
    tab.click("Withdraw for 36–40 ft")
    tab.click("Yes, withdraw")
    expect badges(tab) == ["Declined", "Declined"] and totals(tab) == ["5 ft", "5 ft", "$0", "$0"]
    expect not crew.open_tab("/pipes/{id}").is_visible("Agree to $740 for 36–40 ft")
  })
}

test "a homeowner sees their agreement lapse, with both prices, and agrees again" {
  play(() => {
    (crew, ann, id) = anns_pipe()
    agree_to(ann, id)
    tab = ann.open_tab("/pipes/{id}")
    crew.send(Server.findings.record(id, crack_at(30)))
    expect becomes_true(15s, () => badges(tab) == ["Agreement lapsed"])
    expect tab.texts(css(".dig .alert")) == [
      "The agreement to pay $740 for 36–40 ft has lapsed, because the dig changed. The price is now $1,850.",
    ]

    tab.reload()
    tab.click("Agree to $1,850 for 30–40 ft")
    tab.click("Yes, I agree")
    expect badges(tab) == ["Agreed"] and tab.count(css(".dig .alert")) == 0
  })
}

test "a price that changes while the homeowner is confirming isn't agreed to" {
  play(() => {
    (crew, ann, id) = anns_pipe()
    crew.send(Server.findings.record(id, crack_at(20)))
    tab = ann.open_tab("/pipes/{id}")
    tab.click("Agree to $185 for 20–21 ft")
    crew.send(Server.findings.record(id, crack_at(23)))
    wait(3s)
    tab.click("Yes, I agree")
    expect first_choice(ann, id) is none and tab.has_text(css("body"), "changed since")
  })
}

test "the question is taken back if its dig is merged into another" {
  play(() => {
    (crew, ann, id) = anns_pipe()
    crew.send(Server.findings.record(id, crack_at(20)))
    tab = ann.open_tab("/pipes/{id}")
    tab.click("Agree to $185 for 20–21 ft")
    crew.send(Server.findings.record(id, crack_at(28)))
    wait(3s)
    expect not tab.is_visible("Yes, I agree") and tab.is_visible("Agree to $3,700 for 20–40 ft")
  })
}

test "an agreement whose reply is lost is saved, and shown with no error" {
  set_time_limit(3m)
  play(() => {
    (_, ann, id) = anns_pipe()
    tab = ann.open_tab("/pipes/{id}")
    tab.click("Agree to $740 for 36–40 ft")
    tab.set_network(:lost_reply(1))
    tab.click("Yes, I agree")
    wait(35s)
    expect badges(tab) == ["Agreed"] and not tab.has_text(css("body"), "changed since")
  })
}
