import test_tabs { BrowserTab, css }
import server/scenarios { becomes_true, wait }
import ../account { joined }
import ../bills { read_bill }
import ../entries { pay_bill, reverse_entry, waive_bill }
import ../findings
import ../helpers/counties { anns_bill }
import ../helpers/screens { totals }
import ../main { play }
import ../offers { agree_to }
import ../people { give_role, invited }
import ../pipe { crack_at, elm_st }
import ../pipes { set_details }
import ../trench { finish_dig }

with scenarios, test_tabs

fn record(tab: BrowserTab, amount: Str, reference: Str) {
  tab.type("Amount paid ($)", amount)
  tab.type("Reference", reference)
  tab.click("Record payment")
  wait(1s)
}

fn entries(tab: BrowserTab) -> List<Text> { tab.texts(css(".entries strong")) }

test "a homeowner follows a finished dig to its bill, which has its entries and its balance" {
  play(() => {
    (admin, ann, id) = anns_bill()
    pay_bill(admin, 500)
    waive_bill(admin, 40)
    reverse_entry(admin, 0)
    pay_bill(admin, 200.50)
    tab = ann.open_tab("/pipes/{id}")
    tab.click("See bill 1")
    expect tab.texts(css(".particulars dd")).map(text => text.replace("\u{202f}", " ")) == [
      "ann@example.com", "12 Elm St", "36–40 ft: 4 ft × $185",
      "Jun 1, 2027, 9:00 AM", "Jul 1, 2027, 9:00 AM", "Not yet due",
    ]

    expect totals(tab) == ["$740", "$200.50", "$40", "$499.50"]
    expect entries(tab) == [
      "1. Payment of $500",
      "2. Waiver of $40",
      "3. Reversal of entry 1 (Payment of $500)",
      "4. Payment of $200.50",
    ]

    expect tab.texts(css(".entries p")) == ["check 1041", "hardship", "bounced", "check 1041"]
    expect tab.texts(css(".entries small"))
      .all(text => text.starts_with("Jun 1, 2027, 9:00") and text.ends_with(" · Admin"))
    expect tab.texts(css(".entries .status")) == ["Reversed"]
    expect tab.texts(css("main button")) == ["Print"]
  })
}

test "the crew record payments, and the form says why it refuses one" {
  play(() => {
    _ = anns_bill()
    tab = invited("cruz", :crew).0.open_tab("/bills/1")
    expect tab.is_visible("No payment has been recorded.")
    record(tab, "200.50", "check 1041")
    expect tab.texts(css("main button")) == ["Print", "Record payment"]
    for (amount, reference, why) in [
      ("539.51", "cash", "That's more than the balance."),
      ("0", "cash", "at least $0.01"),
      ("-5", "cash", "at least $0.01"),
      ("1.005", "cash", "at most 2 decimal places"),
      ("10", " ", "Enter a reference or a reason"),
    ] {
      record(tab, amount, reference)
      expect tab.has_text(css("main form"), why) and totals(tab)[3] == "$539.50"
    }

    record(tab, "539.50", "cash")
    expect totals(tab) == ["$740", "$740", "$0", "$0"] and tab.is_visible("Settled")
    expect tab.texts(css("main button")) == ["Print"]
  })
}

test "an admin waives an amount and reverses a payment, and the buttons stay off the paper" {
  play(() => {
    (admin, _, _) = anns_bill()
    pay_bill(admin, 500)
    tab = admin.open_tab("/bills/1")
    tab.type("Amount to waive ($)", "240")
    tab.type("Reason for waiving", "hardship")
    tab.click("Waive")
    expect tab.is_visible("Settled")
    wait(1s)
    tab.click("Reverse entry 1")
    tab.type("Reason for reversing", "bounced")
    tab.click("Yes, reverse it")
    expect totals(tab) == ["$740", "$0", "$240", "$500"] and entries(tab).size == 3
    expect tab.texts(css("main button")) == ["Print", "Reverse", "Record payment", "Waive"]
    tab.set_printing(true)
    for label in ["Print", "Reverse entry 2", "Record payment", "Waive", "Sign out"] {
      expect not tab.is_visible(label)
    }

    expect tab.is_visible("$500") and tab.is_visible("bounced")
  })
}

test "a payment is refused if a colleague's has come since, even on a screen that has caught up" {
  play(() => {
    (admin, ann, _) = anns_bill()
    tabs = [invited("cruz", :crew).0, invited("cy", :crew).0, copy admin].map(
      it => it.open_tab("/bills/1")
    )
    record(tabs[0], "100", "check 1041")
    expect becomes_true(15s, () => totals(tabs[1])[3] == "$640")
    record(tabs[1], "100", "check 1041")
    expect tabs[1].has_text(css("body"), "changed") and read_bill(ann).balance == 640
    reverse_entry(admin, 0)
    wait(5s)
    record(tabs[2], "100", "check 1041")
    expect tabs[2].has_text(css("body"), "changed") and read_bill(ann).balance == 740
    record(tabs[2], "100", "check 1041")
    expect read_bill(ann).balance == 640
  })
}

test "after a sale, each dig links to its bill only for those who may see it" {
  play(() => {
    ((admin, ann, id), bo) = (anns_bill(), joined("bo"))
    set_details(admin, id, elm_st("bo"))
    for foot in [5, 70] { admin.send(Server.findings.record(id, crack_at(foot))) }
    agree_to(bo, id)
    for position in [2, 0] { finish_dig(admin, id, position) }
    office = admin.open_tab("/pipes/{id}")
    expect office.texts(css(".dig a")) == ["See bill 2", "See bill 1"]
    expect office.texts(css("#dig-1 a")) == ["See bill 1"]

    home = give_role("bo", each(:homeowner, :admin)).open_tab("/pipes/{id}")
    expect home.texts(css(".dig a")) == ["See bill 2"]
    home.visit("/bills/1")
    expect home.is_visible("We can't find that bill under your email address.")
    expect not home.received_text().contains("ann@")

    sellers = ann.open_tab("/bills/1")
    expect totals(sellers)[3] == "$740"
    expect not sellers.received_text().contains("bo@") and not sellers.received_text().contains(id)
  })
}
