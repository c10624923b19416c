import test_tabs { css, role }
import server/scenarios
import ./account { signed_in }
import ./calendar { march }
import ./homes
import ./main { play }
import ./neighborhood { add_building, add_home, family_in, registered, set_time_zone }
import ./schedule

with scenarios

test "the table has approved homes, longest-waiting first" with test_tabs {
  play(() => {
    admin = signed_in("admin")
    (elm, oak) = (add_building(admin), add_building(admin, "Oak House"))
    _ = add_home(admin, elm, "1", days_waited: 10)
    _ = add_home(admin, oak, "2", days_waited: 11, ticks: [8, 9, 10])
    admin.send(Server.schedule.add_day_off(march(9), "Holiday"))
    _ = registered("ann", elm, "3")
    expect admin.open_tab("/homes").texts(css("tbody td")).join("|")
      == "2|Oak House|Family 2|555-2|Overdue|11|2|1|Elm Court|Family 1|555-1|Waiting|10|0"
  })
}

test "a coordinator adds a home from a paper list, and corrects its wait" with test_tabs {
  play(() => {
    admin = signed_in("admin")
    _ = add_building(admin)
    tab = admin.open_tab("/homes")
    tab.click("Add a home")
    tab.type(css("dialog select"), "Elm Court")
    tab.type(role(:field, "Apartment"), "4B")
    tab.type("Who to ask for", "Ann")
    tab.type(role(:field, "Phone"), "555-0101")
    tab.type("Waiting since", "2027-02-20")
    tab.click("Add home")
    expect tab.is_visible("Apartment 4B") and admin.send(Server.roster.list())[0].days_waited == 9

    tab.click("Correct the wait")
    tab.type("Waiting since", "2027-02-01")
    tab.click("Save")
    expect admin.send(Server.roster.list())[0].days_waited == 28
  })
}

test "a wait can't begin in the future, or in a mistyped year" {
  play(() => {
    admin = signed_in("admin")
    elm = add_building(admin)
    expect admin.send(Server.roster.add(family_in("1"), elm, march(2))) fails e
      and e.message == "A wait can't begin in the future."
    expect admin.send(Server.roster.add(family_in("1"), elm, Date.of(27, 2, 1))) fails e
      and e.message == "That's too long ago. Check the year."
  })
}

test "a wait that begins after today shows as 0 days, and keeps its place" with test_tabs {
  play(() => {
    admin = signed_in("admin")
    elm = add_building(admin, min_homes: 1)
    id = add_home(admin, elm, "1", ticks: [8])
    set_time_zone(admin, "Pacific/Pago_Pago")  // It's still February 28 there.
    _ = add_home(admin, elm, "2", days_waited: 1, ticks: [9])

    tab = admin.open_tab("/homes/{id}")
    expect tab.texts(css(".standing dd")) == ["2 of 2", "0 days", "0"]
    tab.visit("/homes")
    expect tab.texts(css("td:nth-child(1), td:nth-child(6)")) == ["2", "0", "1", "0"]
    tab.visit("/plan")
    expect tab.texts(css(".ranked .leaf strong, .ranked .notes span"))
      == ["Mar 9", "Longest wait 0 days", "Mar 8", "Longest wait 0 days"]
    tab.click("Review Elm Court on Monday, Mar 8")
    expect tab.texts(css("td:nth-child(4)")) == ["0 days"]
  })
}

test "an apartment can't be listed twice in one building" {
  play(() => {
    admin = signed_in("admin")
    (elm, oak) = (add_building(admin), add_building(admin, "Oak House"))
    _ = (add_home(admin, elm, "4B"), add_home(admin, oak, "4B"))
    refusal = "That apartment is already listed in this building."
    expect add_home(admin, elm, "4 b") fails e and e.message == refusal
    moving =
      Server.homes.update(add_home(admin, elm, "5"), Edit.of(family_in("5"), family_in("4b")))
    expect admin.send(moving) fails e and e.message == refusal
  })
}
