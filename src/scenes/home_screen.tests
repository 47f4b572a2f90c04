import test_tabs { BrowserTab, css }
import server/scenarios { TestClient, wait }
import ../../share/feet { Foot }
import ../account { joined, signed_in }
import ../findings { inspect }
import ../helpers/counties { anns_pipe }
import ../helpers/screens { totals }
import ../main { play }
import ../offers { agree_to }
import ../people { invited }
import ../pipe { Details, crack_at, sample_details }
import ../pipes { set_details }
import ../trench { book_day, close_job, finish_dig, open_trench }

with scenarios, test_tabs

// Returns the crew of a county that has a pipe at each stage.
fn busy_county() -> TestClient {
  (crew, ann, id) = anns_pipe()
  agree_to(ann, id)
  book_day(crew, id, "2027-03-20")
  close_job(crew, inspect(crew, "bo", [10]))
  book_day(crew, inspect(crew, "cy", [38, 42]), "2027-03-09")
  open_trench(crew, inspect(crew, "di", [60, 61]))
  _ = inspect(crew, "ed", [])
  crew
}

fn owners(tab: BrowserTab) -> List<Text> { tab.texts(css("tbody .owner")) }

test "the crew see the most urgent jobs first, and what's left to dig" {
  play(() => {
    tab = busy_county().open_tab("/")
    expect totals(tab) == ["1", "2", "1", "14 ft"]
    expect owners(tab) == ["di", "cy", "ann", "ed", "bo"]
    expect tab.texts(css("tbody .status"))
      == ["Trench open", "Booked for Mar 9", "Booked for Mar 20", "Inspected", "Closed"]
    expect tab.texts(css("tbody .badge"))
      == ["None needed", "No answer yet", "Agreed", "None needed", "Not taken up"]
    expect tab.texts(css("tbody tr > :nth-child(5)")) == ["2 ft", "3 ft", "9 ft", "0 ft", "0 ft"]
    expect tab.texts(css("tbody tr > :nth-child(6)")) == ["$0", "$0", "$740", "$0", "$0"]
    expect tab.count(css(`.strip .dig[x="36"][width="9"]`)) == 1
  })
}

test "the crew's table counts a lapse as waiting, and a finished repair as owed" {
  play(() => {
    (crew, ann, id) = anns_pipe()
    crew.send(Server.findings.record(id, crack_at(5)))
    for position in [0, 1] { agree_to(ann, id, position) }
    open_trench(crew, id)
    finish_dig(crew, id, 1)
    crew.send(Server.findings.record(id, crack_at(7)))
    tab = crew.open_tab("/")
    expect totals(tab) == ["1", "0", "1", "0 ft"] and tab.texts(css("tbody .badge")) == ["Lapsed"]
    expect tab.texts(css("tbody tr > :nth-child(6)")) == ["$740"]
  })
}

test "someone on the crew is a homeowner at their own pipe, and only there" {
  play(() => {
    for owner in ["ann", "cruz"] { _ = inspect(signed_in("admin"), owner, [36, 44]) }
    tab = invited("cruz", :crew).0.open_tab("/")
    expect tab.texts(css("h2")) == ["Your own pipes", "12 cruz Lane"]
    tab.click("See the report for 12 cruz Lane")
    expect tab.texts(css("main button")) == ["Agree to $740", "No thanks"]
  })
}

test "the crew search, filter and sort" {
  play(() => {
    tab = busy_county().open_tab("/?filter=phase:booked&sort=-feet_to_dig")
    expect owners(tab) == ["ann", "cy"]
    tab.visit("/?filter=reply:waiting")
    expect owners(tab) == ["cy"]
    tab.visit("/?sort=address")
    expect owners(tab) == ["ann", "bo", "cy", "di", "ed"]
    tab.type(css("input[type=search]"), "lane DI")
    wait(1s)
    expect owners(tab) == ["di"] and totals(tab) == ["1", "2", "1", "14 ft"]
  })
}

test "the crew sort by what a homeowner pays, and by the answer" {
  play(() => {
    (crew, ann) = (signed_in("admin"), joined("ann"))
    houses: List<List<Foot>> = [[36, 44], [12], [12, 25]]
    var ids = List<Text>()
    for i, cracks in houses {
      ids.push(inspect(crew, "ann", cracks))
      set_details(crew, ids[i], Details { ..sample_details("ann"), address: "{i + 1} Elm St" })
    }

    agree_to(ann, ids[0])
    for position in [0, 1] { agree_to(ann, ids[2], position) }
    crew.send(Server.findings.record(ids[2], crack_at(26)))

    tab = crew.open_tab("/?sort=-owed")
    expect tab.texts(css("tbody .row-link")) == ["1 Elm St", "3 Elm St", "2 Elm St"]
    expect tab.texts(css("tbody tr > :nth-child(6)")) == ["$740", "$185", "$0"]
    tab.click(css("th button", text: "Answer"))
    expect tab.texts(css("tbody .row-link")) == ["3 Elm St", "2 Elm St", "1 Elm St"]
    expect tab.texts(css("tbody .badge")) == ["Lapsed", "No answer yet", "Agreed"]
  })
}

test "a homeowner's first screen says what they have to answer and to pay" {
  play(() => {
    (crew, ann, id) = anns_pipe()
    _ = inspect(crew, "bo", [10])
    for foot in [5, 20, 22] { crew.send(Server.findings.record(id, crack_at(foot))) }
    for position in [1, 2] { agree_to(ann, id, position) }
    open_trench(crew, id)
    finish_dig(crew, id, 2)
    tab = ann.open_tab("/")
    expect tab.texts(css(".alert")) == [
      "You owe $740, of which none is overdue.",
      "Repairs that come to $185 need your answer. You've agreed to $555 of work to come. Finished repairs came to $740.",
    ]
    expect not tab.received_text().contains("bo Lane")
    tab.click("See the report for 12 ann Lane")
    expect tab.address() == "/pipes/{id}"
  })
}

test "a booked day that has passed is shown as late" {
  play(() => {
    (crew, ann, id) = anns_pipe()
    book_day(crew, id, "2027-03-01")
    book_day(crew, inspect(crew, "bo", [60]), "2027-03-02")
    wait(24h)
    expect crew.open_tab("/").texts(css("tbody .status")) == ["Was due Mar 1", "Booked for Mar 2"]
    expect ann.open_tab("/").is_visible("The dig was booked for Mar 1, 2027, and is running late.")
  })
}

test "a new county tells each person what happens next" {
  play(() => {
    expect signed_in("admin").open_tab("/").is_visible("Add a pipe when you begin its inspection.")
    expect joined("ann").open_tab("/").has_text(css(".empty"), "no pipe under ann@example.com")
  })
}

test "a new homeowner isn't charged for what the last one agreed to" {
  play(() => {
    (crew, ann, id) = anns_pipe()
    agree_to(ann, id)
    open_trench(crew, id)
    finish_dig(crew, id)
    set_details(crew, id, sample_details("bo"))
    home = joined("bo").open_tab("/")
    expect home.texts(css(".alert")) == ["You have nothing to answer, and nothing to pay."]
    home.click("See the report for 12 bo Lane")
    expect totals(home) == ["5 ft", "4 ft", "$0", "$0"]
    expect home.texts(css(".shares dd"))
      == ["$740, charged to an earlier homeowner", "5 ft, paid by the county"]

    office = crew.open_tab("/")
    expect office.texts(css("tbody .badge")) == ["None needed"]
    expect office.texts(css("tbody tr > :nth-child(6)")) == ["$0"]

    // A mistyped address doesn't cancel what Ann owes.
    set_details(crew, id, sample_details("ann"))
    expect ann.open_tab("/").texts(css(".alert"))
      == ["You owe $740, of which none is overdue.", "Finished repairs came to $740."]
  })
}
