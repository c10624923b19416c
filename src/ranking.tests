import test_tabs { css }
import server/scenarios { TestClient }
import ./account { signed_in }
import ./main { play }
import ./neighborhood { add_building, add_home, confirm_day, registered }

with scenarios

// Elm Court needs two homes and Oak House three. Each holds three. Returns Elm Court's id.
fn add_two_buildings(admin: TestClient) -> Text {
  (elm, oak) = (add_building(admin), add_building(admin, "Oak House", min_homes: 3))
  _ = add_home(admin, elm, "1", days_waited: 5, ticks: [4, 5, 12])
  _ = add_home(admin, elm, "2", days_waited: 4, ticks: [4, 5, 12])
  _ = add_home(admin, elm, "3", days_waited: 3, ticks: [9, 12])
  _ = add_home(admin, elm, "4", days_waited: 8, ticks: [9, 12])
  _ = add_home(admin, oak, "1", days_waited: 40, ticks: [3])
  _ = add_home(admin, oak, "2", days_waited: 2, ticks: [4, 10])
  _ = add_home(admin, oak, "3", days_waited: 1, ticks: [10])
  elm
}

test "days rank by homes served, then by the longest wait, then by date" with test_tabs {
  play(() => {
    admin = signed_in("admin")
    _ = registered("ann", add_two_buildings(admin), "9")
    tab = admin.open_tab("/")
    expect tab.texts(css(".ranked .leaf strong")) == ["Mar 12", "Mar 9", "Mar 4", "Mar 5", "Mar 3"]
    expect tab.texts(css(".day-summary > strong")) == [
      "3 homes at Elm Court", "2 homes at Elm Court", "2 homes at Elm Court",
      "2 homes at Elm Court", "1 home at Oak House",
    ]
    expect tab.texts(css(".ranked li:last-child .notes span"))
      == ["Longest wait 40 days", "1 overdue"]
    expect tab.count(css(".places i")) == 15 and tab.count(css(".places .added")) == 10
    expect tab.texts(css(".nearly small, .nearly .badge"))
      == ["Wednesday, Mar 10", "Needs 1 more", "Thursday, Mar 4", "Needs 2 more"]
    expect tab.texts(css(".stats dt + dd")) == ["7", "1", "0", "0", "0"]
      and tab.is_visible("1 home to approve")

    tab.type("Building", "Oak House")
    expect tab.texts(css(".ranked .leaf strong")) == ["Mar 3"]
    expect tab.texts(css(".stats dt + dd")) == ["3", "1", "0", "0", "0"]

    tab.visit("/plan?show=2")
    expect tab.count(css(".day-row")) == 2
    tab.click("Show more of the 5")
    expect tab.count(css(".day-row")) == 5

    tab.click("See all overdue homes")
    expect tab.texts(css("td:nth-child(-n+2)")) == ["1", "Oak House"]
  })
}

test "a confirmed day takes its homes and its crew out of the ranking" with test_tabs {
  play(() => {
    admin = signed_in("admin")
    elm = add_two_buildings(admin)
    confirm_day(admin, elm, 4)
    _ = add_home(admin, elm, "5", ticks: [4])
    tab = admin.open_tab("/plan")
    expect tab.texts(css(".ranked .leaf strong")) == ["Mar 9", "Mar 12", "Mar 3", "Mar 4"]
    expect tab.is_visible("Adds to 2 booked") and tab.count(css(".places .taken")) == 2
    expect tab.texts(css(".nearly small")) == ["Wednesday, Mar 10"]
    expect tab.texts(css(".stats dt + dd")) == ["6", "1", "0", "2", "0"]
  })
}

test "a new server tells the coordinator how to begin" with test_tabs {
  play(() => {
    expect signed_in("admin").open_tab("/").is_visible("Getting started")
  })
}
