import test_tabs { BrowserTab, css }
import server/scenarios { wait }
import ../../share/feet { Foot }
import ../account { signed_in }
import ../findings { inspect }
import ../main { play }

with scenarios, test_tabs

fn crew_tab(cracks: [Foot]) -> BrowserTab {
  crew = signed_in("admin")
  crew.open_tab("/pipes/{inspect(crew, "ann", cracks)}")
}

test "a finding joins two digs, and removing it parts them" {
  play(() => {
    tab = crew_tab([20, 36])
    tab.type("Feet from the house", "28")
    tab.type("Kind", "Roots")
    tab.type("Severity", "Severe")
    tab.type("Note", "Under the maple")
    tab.click("Record defect")
    expect tab.texts(css("h3")) == ["Dig at 20–37 ft"]
    expect tab.texts(css(".dig .status")) == ["Moderate", "Severe", "Moderate"]
    expect tab.is_visible("Crew's note: Under the maple")
    expect tab.value("Feet from the house") == "" and tab.is_focused("Feet from the house")

    tab.click("Remove Roots at 28 ft")
    tab.click("Remove defect")
    expect tab.texts(css("h3")) == ["Dig at 20–21 ft", "Dig at 36–37 ft"]
  })
}

test "a distance that's off the pipe is explained, and what was typed stays" {
  play(() => {
    tab = crew_tab([])
    tab.type("Feet from the house", "95")
    tab.click("Record defect")
    expect tab.is_visible("The pipe ends at 80 ft. Enter less than that.")
    expect tab.value("Feet from the house") == "95"
  })
}

test "a finding is recorded once, whatever the network does" {
  set_time_limit(3m)
  play(() => {
    tab = crew_tab([])
    tab.type("Feet from the house", "28")
    tab.set_network(each(:lost_request(1), :lost_reply(1), :repeat(5s)))
    tab.click("Record defect")
    wait(45s)
    expect tab.texts(css(".dig strong")) == ["Roots at 28 ft"]
  })
}
