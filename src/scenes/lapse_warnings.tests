// What the crew are told before they record a defect, remove one or move the county line.
import test_tabs { BrowserTab, css }
import server/scenarios { TestClient, becomes_true }
import ../../share/feet { Foot }
import ../../share/terms { Minimum }
import ../county { change_terms }
import ../findings { digs }
import ../helpers/counties { anns_pipe }
import ../history
import ../main { play }
import ../offers { agree_to, decline_offer, first_choice, seen_offer }
import ../pipe { crack_at }
import ../pipes
import ../trench { book_day, finish_dig, open_trench }

with scenarios, test_tabs

// The price in each warning on the screen.
fn warnings(tab: BrowserTab) -> List<Text> {
  tab.texts(css("p")).filter_map(line => {
    Text(try line.strip_prefix("The homeowner's agreement to ")?.strip_suffix(" would lapse."))
  })
}

fn warnings_for(tab: BrowserTab, field: Str, typed: Int) -> List<Text> {
  tab.type(field, "{typed}")
  warnings(tab)
}

const distance = "Feet from the house"
const county_line = "County line (ft)"

test "a finding's preview gives its dig, and warns just if that would lapse an agreement" {
  play(() => {
    (crew, ann, id) = anns_pipe()
    agree_to(ann, id)
    tab = crew.open_tab("/pipes/{id}")
    tab.type(distance, "50")
    expect tab.texts(css(".preview p")) == ["It would be in a dig at 36–51 ft."]
    tab.type(distance, "26")
    expect tab.texts(css(".preview p")) == ["It would be in a dig at 26–27 ft."]
    tab.type(distance, "27")
    expect tab.texts(css(".preview p"))
      == ["It would be in a dig at 27–45 ft.", "The homeowner's agreement to $740 would lapse."]
    tab.click("Record defect")
    expect tab.is_visible("Agreement lapsed") and tab.count(css(".preview")) == 0
  })
}

test "the crew are warned of a lapse however they type a distance that's accepted" {
  play(() => {
    (crew, ann, id) = anns_pipe()
    agree_to(ann, id)
    tab = crew.open_tab("/pipes/{id}")
    tab.type(distance, each("２７", " +027 "))
    expect tab.is_visible("The homeowner's agreement to $740 would lapse.")
    tab.click("Record defect")
    expect tab.is_visible("Agreement lapsed")
  })
}

test "a finding warns of an agreement at the minimum just if its price would change" {
  (cracks, lapsing, standing): (List<Foot>, Int, Int) =
    each(([36, 39], 45, 38), ([39], 40, 38), ([12], 16, 14))
  play(() => {
    (admin, ann, id) = anns_pipe(cracks, minimum: 900)
    agree_to(ann, id)
    open_trench(admin, id)
    for minimum in [900, 0] {
      change_terms(admin, minimum: Minimum(minimum))
      tab = admin.open_tab("/pipes/{id}")
      expect warnings_for(tab, distance, lapsing) == ["$900"]
      expect warnings_for(tab, distance, standing).is_empty()
    }
  })
}

test "a finding that joins two digs warns of each agreement, unless the other has no answer" {
  play(() => {
    (admin, ann, id) = anns_pipe([2, 14], minimum: 5_000)
    agree_to(ann, id)
    tab = admin.open_tab("/pipes/{id}")
    expect warnings_for(tab, distance, 8).is_empty()
    decline_offer(ann, id, 1)
    expect becomes_true(15s, () => warnings(tab) == ["$5,000"])
    agree_to(ann, id, 1)
    expect becomes_true(15s, () => warnings(tab) == ["$5,000", "$5,000"])
  })
}

test "removing a defect or moving the county line warns of just what it would lapse" {
  play(() => {
    (admin, ann, id) = anns_pipe([12, 36, 38, 44], minimum: 900)
    for position in [0, 1] { agree_to(ann, id, position) }
    (tab, report) = (admin.open_tab("/pipes/{id}"), ann.send(Server.pipes.report(id)))
    expected: List<(Int, List<Text>)> = [(12, ["$900"]), (36, ["$740"]), (38, [])]
    for (foot, prices) in expected {
      tab.click("Remove Crack at {foot} ft")
      expect warnings(tab) == prices
      tab.click("Cancel")
    }

    tab.click("Edit details")
    expect warnings(tab).is_empty() and warnings_for(tab, county_line, 41) == ["$740"]
    tab.type("Homeowner's email", "bo@example.com")
    expect tab.texts(css(".alert"))
      == ["A new email address means a new homeowner. $1,640 in agreements will end."]
    tab.click("Cancel")
    expect ann.send(Server.pipes.report(id)) == report
  })
}

test "the question follows an agreement that's made while it's open, and refuses nothing" {
  play(() => {
    (admin, ann, id) = anns_pipe([39, 40], minimum: 900)
    tab = admin.open_tab("/pipes/{id}")
    tab.click("Remove Crack at 40 ft")
    expect warnings(tab).is_empty()
    agree_to(ann, id)
    expect becomes_true(15s, () => warnings(tab) == ["$185"])
    tab.click("Remove defect")
    expect first_choice(ann, id) is none and seen_offer(ann, id).value.price == 900
    expect tab.is_visible("Agreement lapsed") and tab.count(css("dialog")) == 0
  })
}

test "a declined offer is forgotten once its feet change, so an agreement can then take them in" {
  play(() => {
    (admin, ann, id) = anns_pipe([5, 20], minimum: 5_000)
    agree_to(ann, id)
    decline_offer(ann, id, 1)
    tab = admin.open_tab("/pipes/{id}")
    for foot in [21, 12] {
      expect warnings_for(tab, distance, foot).is_empty()
      tab.click("Record defect")
    }

    expect tab.texts(css(".dig .badge")) == ["Agreed"]
    expect tab.texts(css(".timeline p"))[0]
      == "The agreement to $5,000 now covers 5–22 ft, at the same price."
  })
}

test "removing the defect that extended an agreement lapses it, and the crew are warned" {
  play(() => {
    (admin, ann, id) = anns_pipe([12], minimum: 900)
    agree_to(ann, id)
    change_terms(admin, minimum: 1_200)
    admin.send(Server.findings.record(id, crack_at(14)))
    tab = admin.open_tab("/pipes/{id}")
    tab.click("Remove Crack at 14 ft")
    expect warnings(tab) == ["$900"]
    tab.click("Remove defect")
    expect tab.texts(css(".dig .alert")) == [
      "The agreement to pay $900 for 12–15 ft has lapsed, because the dig changed. The price is now $1,200.",
    ]
  })
}

test "a county line that can't be saved warns of no lapse" {
  play(() => {
    (admin, ann, id) = anns_pipe([36, 44, 70])
    agree_to(ann, id)
    tab = admin.open_tab("/pipes/{id}/edit")
    expect warnings_for(tab, county_line, 81).is_empty()
    expect warnings_for(tab, "Pipe length (ft)", 81) == ["$740"]
    expect warnings_for(tab, county_line, 41) == ["$740"]
    expect warnings_for(tab, "Pipe length (ft)", 70).is_empty()
    expect warnings_for(tab, "Pipe length (ft)", 71) == ["$740"]
    open_trench(admin, id)
    finish_dig(admin, id, 1)
    expect becomes_true(15s, () => warnings(tab).is_empty())
  })
}

test "a finding on a pipe that has no room for another defect warns of no lapse" {
  play(() => {
    (admin, ann, id) = anns_pipe(List.filled(199, Foot(12)))
    agree_to(ann, id)
    tab = admin.open_tab("/pipes/{id}")
    expect warnings_for(tab, distance, 13) == ["$185"]
    admin.send(Server.findings.record(id, crack_at(12)))
    expect becomes_true(15s, () => warnings(tab).is_empty())
  })
}

// ## Any change to any pipe

// There's room here for a few digs, with the county line among them.
type Spot = Int where 15 <= it < 46

// Counts from the house, and goes round again if there are too few.
type Position = Int where 0 <= it < 6

table Level | minimum: Minimum {
  low       | 900
  high      | 5_000
  zero      | 0
}

type Stage = inspected | booked | open | first_dig_finished
type Work = record(Spot) | remove(Position) | move_line(Spot)

// Ann agrees to each open offer but the one at `skipped`, which she may decline. The minimum then
// changes, and the crew do their work.
data Round { skipped: Position, declines: Bool, level: Level, work: Work }

fn answer_offers(ann: TestClient, id: Str, round: Round) {
  for position, dig in digs(ann, id) {
    if dig.private is none or dig.private?.choice is not none { continue }
    if position != round.skipped {
      agree_to(ann, id, position)
    } else if round.declines {
      decline_offer(ann, id, position)
    }
  }
}

fn move_job(admin: TestClient, id: Str, stage: Stage) {
  if stage is :booked { book_day(admin, id, "2027-03-09") }
  position = digs(admin, id).find_where(dig => dig.to_dig is not none) else return
  if stage is :open | :first_dig_finished { open_trench(admin, id) }
  if stage is :first_dig_finished { finish_dig(admin, id, position) }
}

// Returns the warnings that were on the screen as the crew pressed the last button.
fn carry_out(tab: BrowserTab, ann: TestClient, id: Str, work: Work) -> List<Text> {
  tab.visit(if work is :move_line(_) { "/pipes/{id}/edit" } else { "/pipes/{id}" })
  match work {
    :record(foot) => tab.type(distance, "{foot}")
    :move_line(line) => tab.type(county_line, "{line}")
    :remove(position) => {
      buttons = digs(ann, id).filter(dig => dig.finished_at is none).flat_map(dig => {
        List.filled_by(dig.defects.size, i => "#dig-{dig.id} li:nth-child({i + 1}) button")
      })

      if buttons.is_empty() { return [] }
      tab.click(css(buttons[position % buttons.size]))
    }
  }

  warned = warnings(tab)
  tab.click(match work {
    :record(_) => "Record defect"
    :move_line(_) => "Save"
    :remove(_) => "Remove defect"
  })

  warned
}

fn cents_lapsed(ann: TestClient, id: Str) -> List<Int> {
  lines = ann.send(Server.history.latest(id, 1_000)).lines.reversed()
  lines.filter_map(line => if line.event is :lapsed(_, price) { price.units } else { none })
}

test "the crew are warned of exactly the agreements that then lapse" (
  level: Level,
  cracks: [Spot; 3],
  stage: Stage,
  rounds: [Round; 3],
) {
  set_time_limit(10m)
  play(() => {
    (admin, ann, id) = anns_pipe(cracks.map(foot => Foot(foot)), minimum: level.minimum)
    tab = admin.open_tab("/")
    for i, round in rounds {
      answer_offers(ann, id, round)
      if i == 0 { move_job(admin, id, stage) }
      change_terms(admin, minimum: round.level.minimum)
      earlier = cents_lapsed(ann, id).size
      warned = carry_out(tab, ann, id, round.work).map(price => price.replace(",", ""))
      expect warned.sorted() == cents_lapsed(ann, id)[earlier..].map(it => "${it / 100}").sorted()
    }
  })
}
