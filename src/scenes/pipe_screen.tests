import test_tabs { BrowserTab, css }
import server/scenarios
import ../../share/defects { Finding }
import ../account { joined, signed_in }
import ../findings { inspect }
import ../helpers/counties { anns_pipe }
import ../helpers/screens { totals }
import ../main { play }
import ../offers { agree_to, decline_offer }
import ../people { invited }
import ../pipe { Details, crack_at, sample_details }
import ../pipes { set_details }
import ../trench { finish_dig, open_trench }

with scenarios, test_tabs

fn style(tab: BrowserTab, selector: Str) -> Text { tab.attribute(css(selector), "style") else "" }

test "a homeowner sees each dig, who pays for which feet, and the totals" {
  play(() => {
    id = inspect(signed_in("admin"), "ann", [45, 70, 12, 36])
    tab = joined("ann").open_tab("/pipes/{id}")
    expect tab.texts(css("h3")) == ["Dig at 12–13 ft", "Dig at 36–46 ft", "Dig at 70–71 ft"]
    expect tab.texts(css("#dig-1 strong")) == ["Crack at 36 ft", "Crack at 45 ft"]
    expect tab.texts(css(".shares dt"))
      == ["Yours, 12–13 ft", "Yours, 36–40 ft", "County's, 40–46 ft", "County's, 70–71 ft"]
    expect tab.texts(css("#dig-1 dd")) == ["4 ft × $185 = $740", "6 ft, paid by the county"]
    expect totals(tab) == ["7 ft", "5 ft", "$925", "$0"]
  })
}

test "the drawing is to scale" {
  play(() => {
    id = inspect(signed_in("admin"), "ann", [36, 45])
    tab = joined("ann").open_tab("/pipes/{id}")
    expect tab.attribute("Dig 1, 36–46 ft", "href") == "/pipes/{id}#dig-1"
    expect style(tab, ".county-line") == "left: 50%;"
    expect style(tab, ".trench") == "left: 45%; width: 12.5%;"
    expect style(tab, ".trench .private") == "width: 40%;"
    expect style(tab, ".trench .county") == "width: 60%;"
    expect style(tab, `[aria-label="Crack at 36 ft"]`) == "left: 45.625%;"
  })
}

test "the drawing follows an off-center line, and marks what's severe or declined" {
  play(() => {
    (crew, ann, id) = anns_pipe([2, 15])
    set_details(crew, id, Details { ..sample_details("ann"), county_line: 20 })
    crew.send(Server.findings.record(id, Finding { at: 60, kind: :hole, severity: :severe }))
    decline_offer(ann, id, 1)
    tab = ann.open_tab("/pipes/{id}")
    expect style(tab, ".county-line") == "left: 25%;"
      and style(tab, ".land.private") == "width: 25%;"
    expect tab.is_visible("County begins at 20 ft")
    expect tab.attribute(css(".marker.severe"), "aria-label") == "Hole at 60 ft"
    expect tab.texts(css(".passed-over ~ .dig-number")) == ["2"]
  })
}

test "a sound pipe says so, and a stranger is shown nothing of it" {
  play(() => {
    id = inspect(signed_in("admin"), "ann", [])
    tab = joined("ann").open_tab("/pipes/{id}")
    expect tab.is_visible("No defects have been recorded on this pipe.")
    stranger = joined("mal").open_tab("/pipes/{id}")
    expect stranger.is_visible("We can't find that pipe under your email address.")
    expect not stranger.received_text().contains("ann Lane")
  })
}

test "the crew see who was charged for a dig, and its new homeowner doesn't, even as crew" {
  play(() => {
    ((crew, ann, id), (_, bo_id)) = (anns_pipe(), invited("bo"))
    crew.send(Server.findings.record(id, crack_at(70)))
    agree_to(ann, id)
    open_trench(crew, id)
    for position in [0, 1] { finish_dig(crew, id, position) }
    office = crew.open_tab("/pipes/{id}/edit")
    office.type("Homeowner's email", "bo@example.com")
    expect office.has_text(css(".alert"), "$740 in charges stays with ann@example.com.")
    office.click("Save")
    expect office.texts(css(".shares dd")) == [
      "$740, charged to an earlier homeowner, ann@example.com",
      "5 ft, paid by the county",
      "1 ft, paid by the county",
    ]

    crew.send(Server.people.set_role(bo_id, each(:homeowner, :crew, :admin)))
    home = signed_in("bo").open_tab("/")
    expect home.texts(css(".alert")) == ["You have nothing to answer, and nothing to pay."]
    home.click("See the report for 12 ann Lane")
    expect home.is_visible("$740, charged to an earlier homeowner")
    expect totals(home) == ["6 ft", "4 ft", "$0", "$0"]
    home.click("Show older")
    home.visit("/pipes/{id}/edit")
    expect home.received_text().contains("bo@example.com")
    expect not home.received_text().contains("ann@")
  })
}
