// Follows the numbered steps in README.md.
import test_tabs { css, open_tab }
import server/scenarios
import ../account { join_by_form, sign_in_by_form }
import ../helpers/screens { totals }
import ../main { play }

with scenarios, test_tabs

test "the example goes from an inspection to a paid bill, with its figures" {
  set_time_limit(3m)
  play(() => {
    office = open_tab("/")
    sign_in_by_form(office, "admin", "a-password")

    office.click("Add a pipe")
    office.type("Street address", "12 Elm St")
    office.type("Homeowner's name", "Ann Lee")
    office.type("Homeowner's email", "ann@example.com")
    office.type("Pipe length (ft)", "80")
    office.type("County line (ft)", "40")
    office.click("Add pipe")

    for foot in ["36", "44"] {
      office.type("Feet from the house", foot)
      office.click("Record defect")
    }

    expect office.texts(css("h3")) == ["Dig at 36–45 ft"]
    expect office.texts(css(".shares dd")) == ["4 ft × $185 = $740", "5 ft, paid by the county"]

    home = open_tab("/", browser: "private")
    join_by_form(home, "ann")
    home.click(css("a", text: "See the report"))
    home.click(css("button", text: "Agree to $740"))
    home.click("Yes, I agree")

    office.reload()
    office.click("Open the trench")
    office.click("Yes, open it")
    office.click("Mark 36–45 ft finished")
    office.click("Yes, it's finished")

    office.click("See bill 1")
    expect office.is_visible("Mar 31, 2027, 9:00 AM")
    office.type("Amount paid ($)", "740")
    office.type("Reference", "check 1041")
    office.click("Record payment")
    expect office.is_visible("Settled") and totals(office) == ["$740", "$740", "$0", "$0"]
    home.visit("/")
    expect home.is_visible("You owe nothing.")
  })
}
