// Follows README.md's example, step by step.
import test_tabs { BrowserTab, css, open_tab, role }
import server/scenarios
import ./account { join_by_form, sign_in_by_form }
import ./main { play }
import ./neighborhood { tile }

with scenarios

fn enter_household(tab: BrowserTab, apartment: Str, name: Str, phone: Str) {
  tab.type(css("select[name=building_id]"), "Elm Court")
  tab.type(role(:field, "Apartment"), apartment)
  tab.type("Who to ask for", name)
  tab.type(role(:field, "Phone"), phone)
}

test "the example leads from an empty server to a work list" with test_tabs {
  play(() => {
    office = open_tab("/")
    sign_in_by_form(office, "admin", "a-password")
    office.click("Buildings")
    office.click("Add a building")
    office.type("Name", "Elm Court")
    office.type("Fewest homes worth a trip", "2")
    office.click("Add building")

    office.click("Homes")
    office.click("Add a home")
    enter_household(office, "1", "Ann", "555-0101")
    office.click("Add home")
    expect tile(office, 3) == "Needs you +1"
    office.click("Wednesday, Mar 3")

    neighbor = open_tab("/", browser: "private")
    join_by_form(neighbor, "bo")
    enter_household(neighbor, "2", "Bo", "555-0102")
    neighbor.click("Register my home")
    neighbor.click("Wednesday, Mar 3")

    office.click("Homes")
    office.click("Approve Elm Court 2")
    office.click("Plan")
    expect office.is_visible("2 homes at Elm Court")
    office.click("Review Elm Court on Wednesday, Mar 3")
    office.click("Confirm")
    expect office.is_visible("Work list for Elm Court")
    expect office.texts(css("td:nth-child(-n+3)"))
      == ["1", "Ann", "555-0101", "2", "Bo", "555-0102"]
  })
}
