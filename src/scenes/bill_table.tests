import test_tabs { BrowserTab, css }
import server/scenarios { becomes_true }
import ../account { joined, signed_in }
import ../bills { anns_bill, at, bill_for, elm_st, jump_to }
import ../entries { pay_bill, waive_bill }
import ../findings { inspect }
import ../main { play }
import ../people { give_role }
import ../pipe { sample_details }
import ../pipes { set_details }
import ../roles { Role }

with scenarios, test_tabs

fn rows(tab: BrowserTab) -> List<Text> { tab.texts(css("tbody tr")) }

test "a homeowner's first screen has what they owe, what's overdue, and their own bills" {
  play(() => {
    (admin, ann, _) = anns_bill()
    jump_to(at("06-02T09:00"))
    bill_for(admin, joined("bo"), sample_details("bo"), [5, 6])
    bill_for(admin, ann, sample_details("ann"), [5])
    pay_bill(admin, 200.50)
    jump_to(at("07-01T08:59"))
    tab = signed_in("ann").open_tab("/")
    expect tab.is_visible("You owe $724.50, of which none is overdue.")
    expect becomes_true(65s, () => tab.is_visible("You owe $724.50, of which $539.50 is overdue."))
    expect rows(tab) == [
      "Bill 1 12 Elm St Jul 1, 2027 Overdue $740 $539.50",
      "Bill 3 12 ann Lane Jul 2, 2027 Not yet due $185 $185",
    ]

    expect not tab.received_text().contains("bo Lane")
    pay_bill(signed_in("admin"), 539.50)
    waive_bill(signed_in("admin"), 185, 3)
    expect becomes_true(15s, () => tab.is_visible("You owe nothing."))
    expect tab.texts(css("tbody .badge")) == ["Settled", "Settled"]
    tab.click("Bill 3")
    expect tab.address() == "/bills/3"
  })
}

test "a seller's first screen still has her bill, even if she's crew, and the buyer's doesn't" {
  play(() => {
    ((admin, _, id), _) = (anns_bill(), joined("bo"))
    set_details(admin, id, elm_st("bo"))
    _ = inspect(admin, "ann", [])
    role: Role = each(:homeowner, :crew)
    expect give_role("ann", role).open_tab("/").texts(css(".alert")) == [
      "You owe $740, of which none is overdue.",
      "You have nothing to answer, and nothing to pay for this pipe.",
    ]

    buyers = give_role("bo", role).open_tab("/")
    expect buyers.texts(css(".alert")) == ["You have nothing to answer, and nothing to pay."]
    expect not buyers.is_visible("Bill 1")
  })
}
