// What the crew are told before they record a defect, remove one or move the county line.
import test_tabs { BrowserTab, css }
import server/scenarios { becomes_true }
import ../../share/feet { Foot }
import ../../share/terms { Minimum }
import ../county { set_minimum }
import ../findings
import ../main { play }
import ../offers { agree_to, first_choice, seen_offer }
import ../pipe { crack_at }
import ../pipes
import ../trench { finish_dig, open_trench }
import ./minimum_charge { county_with }

with scenarios, test_tabs

// The price in each warning on the screen.
fn warnings(tab: BrowserTab) -> List<Text> {
  tab.texts(css("p")).filter_map(line => {
    Text(try line.strip_prefix("The homeowner's agreement to ")?.strip_suffix(" would lapse."))
  })
}

fn warnings_for(tab: BrowserTab, field: Str, typed: Int) -> List<Text> {
  tab.type(field, "{typed}")
  warnings(tab)
}

const distance = "Feet from the house"
const county_line = "County line (ft)"

test "a finding warns of an agreement at the minimum just if its price would change" {
  (cracks, lapsing, standing): (List<Foot>, Int, Int) =
    each(([36, 39], 45, 38), ([39], 40, 38), ([12], 16, 14))
  play(() => {
    (admin, ann, id) = county_with(900, cracks)
    agree_to(ann, id)
    open_trench(admin, id)
    for minimum in [900, 0] {
      set_minimum(admin, Minimum(minimum))
      tab = admin.open_tab("/pipes/{id}")
      expect warnings_for(tab, distance, lapsing) == ["$900"]
      expect warnings_for(tab, distance, standing).is_empty()
    }
  })
}

test "a finding that joins two digs warns of each agreement, unless the other has no answer" {
  play(() => {
    (admin, ann, id) = county_with(5_000, [2, 14])
    agree_to(ann, id)
    tab = admin.open_tab("/pipes/{id}")
    expect warnings_for(tab, distance, 8).is_empty()
    ann.send(Server.offers.decline(id, seen_offer(ann, id, 1)))
    expect becomes_true(15s, () => warnings(tab) == ["$5,000"])
    agree_to(ann, id, 1)
    expect becomes_true(15s, () => warnings(tab) == ["$5,000", "$5,000"])
  })
}

test "removing a defect or moving the county line warns of just what it would lapse" {
  play(() => {
    (admin, ann, id) = county_with(900, [12, 36, 38, 44])
    for position in [0, 1] { agree_to(ann, id, position) }
    (tab, report) = (admin.open_tab("/pipes/{id}"), ann.send(Server.pipes.report(id)))
    expected: List<(Int, List<Text>)> = [(12, ["$900"]), (36, ["$740"]), (38, [])]
    for (foot, prices) in expected {
      tab.click("Remove Crack at {foot} ft")
      expect warnings(tab) == prices
      tab.click("Cancel")
    }

    tab.click("Edit details")
    expect warnings(tab).is_empty() and warnings_for(tab, county_line, 41) == ["$740"]
    tab.type("Homeowner's email", "bo@example.com")
    expect tab.texts(css(".alert"))
      == ["A new email address means a new homeowner. $1,640 in agreements will end."]
    tab.click("Cancel")
    expect ann.send(Server.pipes.report(id)) == report
  })
}

test "the question follows an agreement that's made while it's open, and refuses nothing" {
  play(() => {
    (admin, ann, id) = county_with(900, [39, 40])
    tab = admin.open_tab("/pipes/{id}")
    tab.click("Remove Crack at 40 ft")
    expect warnings(tab).is_empty()
    agree_to(ann, id)
    expect becomes_true(15s, () => warnings(tab) == ["$185"])
    tab.click("Remove defect")
    expect first_choice(ann, id) is none and seen_offer(ann, id).value.price == 900
    expect tab.is_visible("Agreement lapsed") and tab.count(css("dialog")) == 0
  })
}

test "a county line that can't be saved warns of no lapse" {
  play(() => {
    (admin, ann, id) = county_with(0, [36, 44, 70])
    agree_to(ann, id)
    tab = admin.open_tab("/pipes/{id}/edit")
    expect warnings_for(tab, county_line, 81).is_empty()
    expect warnings_for(tab, "Pipe length (ft)", 81) == ["$740"]
    expect warnings_for(tab, county_line, 41) == ["$740"]
    expect warnings_for(tab, "Pipe length (ft)", 70).is_empty()
    expect warnings_for(tab, "Pipe length (ft)", 71) == ["$740"]
    open_trench(admin, id)
    finish_dig(admin, id, 1)
    expect becomes_true(15s, () => warnings(tab).is_empty())
  })
}

test "nor does a finding that there's no room for" {
  play(() => {
    (admin, ann, id) = county_with(0, List.filled(199, Foot(12)))
    agree_to(ann, id)
    tab = admin.open_tab("/pipes/{id}")
    expect warnings_for(tab, distance, 13) == ["$185"]
    admin.send(Server.findings.record(id, crack_at(12)))
    expect becomes_true(15s, () => warnings(tab).is_empty())
  })
}
