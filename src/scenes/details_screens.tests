import test_tabs { css }
import server/scenarios
import ../account { joined, signed_in }
import ../findings { inspect }
import ../main { play }
import ../people { invited }

with scenarios, test_tabs

test "the crew add a pipe, after a mistake has been explained" {
  play(() => {
    tab = signed_in("admin").open_tab("/")
    tab.click("Add a pipe")
    tab.type("Street address", "9 Elm St")
    tab.type("Homeowner's name", "Ann Lee")
    tab.type("Homeowner's email", "Ann@Example.com")
    tab.type("Pipe length (ft)", "60")
    tab.type("County line (ft)", "450")
    tab.click("Add pipe")
    expect tab.is_visible("The pipe is only 60 ft long.") and tab.is_focused("County line (ft)")
    tab.type("County line (ft)", "45")
    tab.click("Add pipe")
    expect tab.is_visible("Homeowner's: 45 ft") and tab.is_visible("County's: 15 ft")
    expect joined("ann").open_tab(tab.address()).is_visible("Yours: 45 ft")
  })
}

test "two of the crew who edit at once don't overwrite each other unasked" {
  play(() => {
    (admin, (cruz, _)) = (signed_in("admin"), invited("cruz", :crew))
    editor = "/pipes/{inspect(admin, "ann", [36, 44])}/edit"
    (office, truck) = (admin.open_tab(editor), cruz.open_tab(editor))
    office.type("County line (ft)", "38")
    truck.type("County line (ft)", "42")
    office.click("Save")
    truck.click("Save")
    expect truck.has_text(css("body"), "This changed to “38” while you were editing")
    expect office.texts(css(".shares dt")) == ["Homeowner's, 36–38 ft", "County's, 38–45 ft"]
  })
}

test "a pipe can be removed, unless it has defects" {
  play(() => {
    crew = signed_in("admin")
    tab = crew.open_tab("/pipes/{inspect(crew, "ann", [5])}/edit")
    tab.click("Remove this pipe")
    tab.click("Yes, remove it")
    expect tab.is_visible("A pipe that has defects or finished digs can't be removed.")
    tab.visit("/pipes/{inspect(crew, "bo", [])}/edit")
    tab.click("Remove this pipe")
    tab.click("Yes, remove it")
    expect tab.address() == "/" and tab.texts(css("tbody a")) == ["12 ann Lane"]
  })
}

test "a homeowner gets neither form" {
  play(() => {
    tab = joined("ann").open_tab("/pipes/{inspect(signed_in("admin"), "ann", [])}/edit")
    expect tab.is_visible("Only the county's crew can do that.")
    tab.visit("/pipes/new")
    expect tab.is_visible("Only the county's crew can add a pipe.")
  })
}
