import test_tabs { css }
import server/scenarios
import ../account { joined, signed_in }
import ../findings { inspect }
import ../helpers/counties { anns_pipe }
import ../history
import ../main { play }
import ../offers { agree_to, decline_offer }
import ../pipe { Details, sample_details }
import ../pipes { set_details }
import ../trench { book_day, close_job, finish_dig, open_trench }

with scenarios, test_tabs

test "the history tells the whole job, newest first" {
  play(() => {
    (crew, ann, id) = anns_pipe()
    agree_to(ann, id)
    set_details(crew, id, Details { ..sample_details("ann"), county_line: 38 })
    agree_to(ann, id)
    decline_offer(ann, id)
    book_day(crew, id, "2027-03-09")
    open_trench(crew, id)
    agree_to(ann, id)
    finish_dig(crew, id)
    close_job(crew, id)

    tab = ann.open_tab("/pipes/{id}")
    expect tab.count(css(".timeline li")) == 6
    tab.click("Show older")
    expect tab.texts(css(".timeline p")) == [
      "The job was closed.",
      "Repaired 36–45 ft, with a charge of $370.",
      "The homeowner agreed to $370 for 36–38 ft.",
      "The trench was opened.",
      "The dig was booked for Mar 9, 2027.",
      "The homeowner withdrew their agreement for 36–38 ft.",
      "The homeowner agreed to $370 for 36–38 ft.",
      "The agreement to $740 for 36–40 ft lapsed.",
      "The county line was moved from 40 ft to 38 ft.",
      "The homeowner agreed to $740 for 36–40 ft.",
      "Found: Crack at 44 ft.",
      "Found: Crack at 36 ft.",
      "The inspection began.",
    ]
    expect not tab.is_visible("Show older")
  })
}

test "the history goes with the pipe, and doesn't name an earlier homeowner" {
  play(() => {
    (crew, ann, id) = anns_pipe()
    agree_to(ann, id)
    set_details(crew, id, sample_details("bo"))
    lines = joined("bo").send(Server.history.latest(id, 3)).lines
    expect lines.map(line => line.author else "") == ["Admin", "Admin", ""]
    expect ann.send(Server.history.latest(id, 3)) fails e and e.kind is :not_found
  })
}

test "one edit gets a line for each thing that it does, and its new county line reopens the job" {
  play(() => {
    crew = signed_in("admin")
    id = inspect(crew, "ann", [12])
    close_job(crew, id)
    sold = Details { ..sample_details("bo"), address: "9 Elm St", owner_name: "ann" }
    set_details(crew, id, Details { ..sold, county_line: 30 })

    tab = joined("bo").open_tab("/pipes/{id}")
    expect tab.texts(css("[aria-current=step]")) == ["Inspected"]
    expect tab.texts(css("hgroup p")) == ["Homeowner · bo@example.com · 80 ft to the main"]
    expect tab.texts(css(".timeline p"))[..5].reversed() == [
      "The job was closed.",
      "The pipe's details were corrected.",
      "The county line was moved from 40 ft to 30 ft.",
      "The job was reopened.",
      "The homeowner's email address was changed, which cleared any answers.",
    ]
  })
}
