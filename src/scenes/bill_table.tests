import test_tabs { BrowserTab, css }
import server/scenarios { becomes_true, start, wait }
import ../account { joined, signed_in }
import ../earlier_releases/catch_up { play_unbilled }
import ../entries { pay_bill, reverse_entry, waive_bill }
import ../findings { inspect }
import ../helpers/clock { at, jump_to }
import ../helpers/counties { anns_bill, bill_for }
import ../helpers/screens { totals }
import ../main { play }
import ../people { give_role }
import ../pipe { Details, elm_st, sample_details }
import ../pipes { set_details }
import ../roles { Role }

with scenarios, test_tabs

fn rows(tab: BrowserTab) -> List<Text> { tab.texts(css("tbody tr")) }

test "a homeowner's first screen has what they owe, what's overdue, and their own bills" {
  play(() => {
    (admin, ann, _) = anns_bill()
    jump_to(at("06-02T09:00"))
    bill_for(admin, joined("bo"), sample_details("bo"), [5, 6])
    bill_for(admin, ann, sample_details("ann"), [5])
    pay_bill(admin, 200.50)
    jump_to(at("07-01T08:59"))
    tab = signed_in("ann").open_tab("/")
    expect tab.is_visible("You owe $724.50, of which none is overdue.")
    expect becomes_true(65s, () => tab.is_visible("You owe $724.50, of which $539.50 is overdue."))
    expect rows(tab) == [
      "Bill 1 12 Elm St Jul 1, 2027 Overdue $740 $539.50",
      "Bill 3 12 ann Lane Jul 2, 2027 Not yet due $185 $185",
    ]

    expect not tab.received_text().contains("bo Lane")
    pay_bill(signed_in("admin"), 539.50)
    waive_bill(signed_in("admin"), 185, 3)
    expect becomes_true(15s, () => tab.is_visible("You owe nothing."))
    expect tab.texts(css("tbody .badge")) == ["Settled", "Settled"]
    tab.click("Bill 3")
    expect tab.address() == "/bills/3"
  })
}

test "a seller's first screen still has her bill, even if she's crew, and the buyer's doesn't" {
  play(() => {
    ((admin, _, id), _) = (anns_bill(), joined("bo"))
    set_details(admin, id, elm_st("bo"))
    _ = inspect(admin, "ann", [])
    role: Role = each(:homeowner, :crew)
    expect give_role("ann", role).open_tab("/").texts(css(".alert")) == [
      "You owe $740, of which none is overdue.",
      "You have nothing to answer, and nothing to pay for this pipe.",
    ]

    buyers = give_role("bo", role).open_tab("/")
    expect buyers.texts(css(".alert")) == ["You have nothing to answer, and nothing to pay."]
    expect not buyers.is_visible("Bill 1")
  })
}

fn numbers(tab: BrowserTab) -> List<Text> { tab.texts(css("tbody .row-link")) }

fn search(tab: BrowserTab, words: Str) -> List<Text> {
  tab.type(css("input[type=search]"), words)
  wait(1s)
  numbers(tab)
}

test "the crew search and filter the bills, and the totals stay those of them all" {
  play(() => {
    (admin, _, _) = anns_bill()
    pay_bill(admin, 500)
    waive_bill(admin, 240)
    jump_to(at("06-20T09:00"))
    bill_for(admin, joined("bo"), Details { ..sample_details("bo"), address: "7 Émile Ave" }, [
      5, 6,
    ])
    bill_for(admin, joined("cy"), Details { ..sample_details("cy"), address: "9 Oak St" }, [5])
    pay_bill(admin, 100.25, 2)
    pay_bill(admin, 185, 3)
    jump_to(at("07-05T09:00"))
    reverse_entry(signed_in("admin"), 0)

    tab = signed_in("admin").open_tab("/")
    tab.click("Bills")
    all: List<Text> = ["$1,295", "$285.25", "$240", "$769.75", "$500"]
    expect totals(tab) == all
      and rows(tab) == [
        "Bill 1 12 Elm St ann@example.com Jul 1, 2027 Overdue $740 $500",
        "Bill 2 7 Émile Ave bo@example.com Jul 20, 2027 Not yet due $370 $269.75",
        "Bill 3 9 Oak St cy@example.com Jul 20, 2027 Settled $185 $0",
      ]

    expect search(tab, "3") == ["Bill 3"] and search(tab, "#2") == ["Bill 2"]
    expect search(tab, "Bill 2") == ["Bill 2"]
    expect search(tab, "ave EMILE") == ["Bill 2"] and search(tab, "Ann@example.com") == ["Bill 1"]
    expect search(tab, "oak elm").is_empty() and totals(tab) == all
    for i, status in ["overdue", "not_yet_due", "settled"] {
      tab.visit("/bills?filter=status:{status}")
      expect numbers(tab) == ["Bill {i + 1}"] and totals(tab) == all
    }
  })
}

test "Bill #1 finds that bill alone, among twelve" {
  play(() => {
    (admin, ann) = (signed_in("admin"), joined("ann"))
    for house in 1..=12 {
      bill_for(admin, ann, Details { ..sample_details("ann"), address: "{house} Oak St" }, [5])
    }

    tab = admin.open_tab("/bills")
    for words in ["Bill #1", "BILL #1"] { expect search(tab, words) == ["Bill 1"] }
    expect search(tab, "Bill #13").is_empty()
  })
}

test "the bills are in pages, by due date and then by number" {
  play_unbilled(has_cy: true, () => {
    start([])

    // The clock was fast, and has been put right.
    jump_to(at("05-31T09:00"))
    bill_for(signed_in("admin"), joined("di"), sample_details("di"), [5])
    tab = signed_in("admin").open_tab("/bills?page_size=3")
    expect numbers(tab) == ["Bill 4", "Bill 1", "Bill 2"]
    tab.click("Next page")
    expect numbers(tab) == ["Bill 3"] and totals(tab)[0] == "$1,480"
  })
}

test "an admin's screen has nothing of the bills from before he bought the pipe" {
  play(() => {
    ((admin, _, id), _) = (anns_bill(), joined("bo"))
    set_details(admin, id, elm_st("bo"))
    jump_to(at("07-02T09:00"))
    expect signed_in("bo").open_tab("/bills").is_visible("Only the county's crew can do that.")
    buyers = give_role("bo", :admin).open_tab("/bills")
    expect buyers.is_visible("Finishing a dig with a charge issues a bill.")
    expect totals(buyers) == ["$0", "$0", "$0", "$0", "$0"]
    for words in ["ann@example.com", "12 Elm St", "1"] { expect search(buyers, words).is_empty() }

    office = signed_in("admin").open_tab("/bills")
    expect rows(office) == ["Bill 1 12 Elm St ann@example.com Jul 1, 2027 Overdue $740 $740"]
    expect totals(office) == ["$740", "$0", "$0", "$740", "$740"]
  })
}
