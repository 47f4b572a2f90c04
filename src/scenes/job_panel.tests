import test_tabs { BrowserTab, css }
import server/scenarios { becomes_true, wait }
import ../account { signed_in }
import ../findings { inspect }
import ../helpers/counties { anns_pipe }
import ../helpers/screens { badges, totals }
import ../main { play }
import ../offers { agree_to, decline_offer }
import ../people { invited }
import ../trench { close_job, open_trench, seen_job }

with scenarios, test_tabs

fn step(tab: BrowserTab) -> Text { copy tab.texts(css("[aria-current=step]"))[0] }

test "the crew take a job from booking to closing, and the homeowner sees what they owe" {
  play(() => {
    (crew, ann, id) = anns_pipe()
    agree_to(ann, id)
    truck = crew.open_tab("/pipes/{id}")
    truck.click("Book a day")
    truck.type("Dig day", "2027-02-09")
    truck.click("Book it")
    expect truck.is_visible("That day has passed.")
    truck.type("Dig day", "2027-03-09")
    truck.click("Book it")
    expect truck.is_visible("The dig is booked for Tuesday, March 9, 2027.")
    expect step(truck) == "Booked" and not truck.is_visible("Mark 36–45 ft finished")

    truck.click("Open the trench")
    truck.click("Yes, open it")
    truck.click("Mark 36–45 ft finished")
    expect truck.is_visible("The homeowner will owe $740. This can't be undone.")
    truck.click("Yes, it's finished")
    truck.click("Close the job")
    truck.click("Yes, close it")

    home = ann.open_tab("/pipes/{id}")
    expect step(home) == "Closed" and badges(home) == ["Finished Mar 1, 2027"]
    expect totals(home) == ["5 ft", "4 ft", "$0", "$0", "$740"]
    expect home.count(css(".trench.finished")) == 1 and home.count(css(".marker")) == 0
  })
}

test "a homeowner who doesn't answer sees the offer close, and the defect that's left" {
  play(() => {
    (crew, ann, id) = anns_pipe()
    open_trench(crew, id)
    (truck, home) = (crew.open_tab("/pipes/{id}"), ann.open_tab("/pipes/{id}"))
    truck.click("Mark 40–45 ft finished")
    truck.click("Yes, it's finished")
    expect becomes_true(15s, () => badges(home) == ["Offer closed", "Finished Mar 1, 2027"])
    expect home.texts(css(".shares dd"))
      == ["Not repaired, and no charge", "5 ft, paid by the county"]
    expect home.count(css(".dig button")) == 0 and home.count(css(".marker")) == 1
  })
}

test "a homeowner is told that agreeing while the trench is open is final" {
  play(() => {
    (crew, ann, id) = anns_pipe()
    open_trench(crew, id)
    home = ann.open_tab("/pipes/{id}")
    home.click("Agree to $740 for 36–40 ft")
    expect home.has_text(css("dialog"), "you won't be able to withdraw")
    home.click("Yes, I agree")
    expect badges(home) == ["Agreed"] and home.count(css(".dig button")) == 0
  })
}

test "the crew don't open a trench for feet whose agreement has just been withdrawn" {
  play(() => {
    (crew, ann, id) = anns_pipe()
    agree_to(ann, id)
    truck = crew.open_tab("/pipes/{id}")
    truck.click("Open the trench")
    decline_offer(ann, id)
    wait(3s)
    truck.click("Yes, open it")
    expect step(truck) == "Inspected" and badges(truck) == ["Declined"]

    truck.click("Open the trench")
    truck.click("Yes, open it")
    expect step(truck) == "Trench open"
  })
}

test "the crew don't close a job that a colleague has just closed and reopened" {
  play(() => {
    (crew, (colleague, _)) = (signed_in("admin"), invited("cruz", :crew))
    id = inspect(crew, "ann", [12])
    truck = crew.open_tab("/pipes/{id}")
    truck.click("Close the job")
    truck.set_network(:late_request(5s))
    truck.click("Yes, close it")
    close_job(colleague, id)
    colleague.send(Server.trench.reopen(id, seen_job(colleague, id)))
    truck.set_network(:ok)
    wait(10s)
    expect step(truck) == "Inspected" and truck.has_text(css("body"), "changed since you saw it")

    truck.click("Close the job")
    truck.click("Yes, close it")
    expect step(truck) == "Closed"
  })
}
