import test_tabs { css }
import server/scenarios { becomes_true }
import ../account { joined, signed_in }
import ../findings { inspect }
import ../helpers/counties { anns_pipe }
import ../main { play }
import ../offers { agree_to, first_choice }
import ../people { invited }
import ../pipe { crack_at }
import ../trench { book_day, finish_dig, open_trench }

with scenarios, test_tabs

test "the crew add a pipe, after a mistake has been explained" {
  play(() => {
    tab = signed_in("admin").open_tab("/")
    tab.click("Add a pipe")
    tab.type("Street address", "9 Elm St")
    tab.type("Homeowner's name", "Ann Lee")
    tab.type("Homeowner's email", "Ann@Example.com")
    tab.type("Pipe length (ft)", "60")
    tab.type("County line (ft)", "450")
    tab.click("Add pipe")
    expect tab.is_visible("The pipe is only 60 ft long.") and tab.is_focused("County line (ft)")
    tab.type("County line (ft)", "45")
    tab.click("Add pipe")
    expect tab.is_visible("Homeowner's: 45 ft") and tab.is_visible("County's: 15 ft")
    expect joined("ann").open_tab(tab.address()).is_visible("Yours: 45 ft")
  })
}

test "two of the crew who edit at once don't overwrite each other unasked" {
  play(() => {
    (admin, (cruz, _)) = (signed_in("admin"), invited("cruz", :crew))
    editor = "/pipes/{inspect(admin, "ann", [36, 44])}/edit"
    (office, truck) = (admin.open_tab(editor), cruz.open_tab(editor))
    office.type("County line (ft)", "38")
    truck.type("County line (ft)", "42")
    office.click("Save")
    truck.click("Save")
    expect truck.has_text(css("body"), "This changed to “38” while you were editing")
    expect office.texts(css(".shares dt")) == ["Homeowner's, 36–38 ft", "County's, 38–45 ft"]
  })
}

test "a pipe can be removed, unless it has defects" {
  play(() => {
    crew = signed_in("admin")
    tab = crew.open_tab("/pipes/{inspect(crew, "ann", [5])}/edit")
    tab.click("Remove this pipe")
    tab.click("Yes, remove it")
    expect tab.is_visible("A pipe that has defects or finished digs can't be removed.")
    tab.visit("/pipes/{inspect(crew, "bo", [])}/edit")
    tab.click("Remove this pipe")
    tab.click("Yes, remove it")
    expect tab.address() == "/" and tab.texts(css("tbody a")) == ["12 ann Lane"]
  })
}

test "the crew are told why a pipe that has been agreed on can't be removed" {
  play(() => {
    (crew, ann, id) = anns_pipe()
    agree_to(ann, id)
    tab = crew.open_tab("/pipes/{id}/edit")
    tab.click("Remove this pipe")
    tab.click("Yes, remove it")
    expect tab.has_text(css("body"), "A homeowner has agreed to a repair on this pipe before")
  })
}

test "a homeowner gets neither form" {
  play(() => {
    tab = joined("ann").open_tab("/pipes/{inspect(signed_in("admin"), "ann", [])}/edit")
    expect tab.is_visible("Only the county's crew can do that.")
    tab.visit("/pipes/new")
    expect tab.is_visible("Only the county's crew can add a pipe.")
  })
}

test "a new email address waits for an open trench, and the form says what it will end" {
  play(() => {
    (crew, ann, id) = anns_pipe()
    agree_to(ann, id)
    open_trench(crew, id)
    tab = crew.open_tab("/pipes/{id}/edit")
    tab.type("Homeowner's email", "bo@example.com")
    refusal = "The email address can't change while the trench is open, since that would end an agreement. Finish the agreed digs or book another day first."
    expect tab.texts(css(".alert")) == [refusal]
    tab.click("Save")
    expect tab.is_focused("Homeowner's email") and first_choice(ann, id) == :agreed

    tab.type("Homeowner's email", "ANN@example.com")
    tab.type("Homeowner's name", "Ann Lee")
    expect tab.count(css(".alert")) == 0
    tab.click("Save")
    expect tab.has_text(css("hgroup"), "Ann Lee") and first_choice(ann, id) == :agreed

    book_day(crew, id, "2027-03-09")
    tab.click("Edit details")
    tab.type("Homeowner's email", "bo@example.com")
    expect tab.texts(css(".alert"))
      == ["A new email address means a new homeowner. $740 in agreements will end."]
    tab.click("Save")
    expect first_choice(ann, id) fails e and e.kind is :not_found
    home = joined("bo").open_tab("/pipes/{id}")
    expect home.is_visible("Agree to $740 for 36–40 ft") and home.is_visible("Needs your answer")
  })
}

test "the form follows the present homeowner's agreements and charges" {
  play(() => {
    (crew, ann, id) = anns_pipe()
    for foot in [5, 20, 21] { crew.send(Server.findings.record(id, crack_at(foot))) }
    tab = crew.open_tab("/pipes/{id}/edit")
    tab.type("Homeowner's email", "bo@example.com")
    expect tab.count(css(".alert")) == 0

    agree_to(ann, id, 2)
    open_trench(crew, id)
    finish_dig(crew, id, 2)
    charged =
      "A new email address means a new homeowner. $740 in charges stays with ann@example.com."
    expect becomes_true(15s, () => tab.texts(css(".alert")) == [charged])

    book_day(crew, id, "2027-03-09")
    for position in [0, 1] { agree_to(ann, id, position) }
    both = "A new email address means a new homeowner. $555 in agreements will end. $740 in charges stays with ann@example.com."
    expect becomes_true(15s, () => tab.texts(css(".alert")) == [both])
    tab.click("Save")

    // Bo has no agreements, and Ann's charge isn't his.
    tab.click("Edit details")
    tab.type("Homeowner's email", "cy@example.com")
    expect tab.count(css(".alert")) == 0
  })
}
