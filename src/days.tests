import test_tabs { css }
import server/scenarios
import ./account { signed_in }
import ./calendar { march }
import ./homes
import ./main { play }
import ./neighborhood {
  add_building, add_home, cancellation, confirm_day, home_of, listed_ids, tick,
}
import ./people { id_of, invited }
import ./scenes { Scene, booked_for_march_3 }

with scenarios

test "the crew's work list has the booked homes, in the order of their doors" with test_tabs {
  play(() => {
    _ = booked_for_march_3()
    tab = invited("cy", :crew).0.open_tab("/")
    expect tab.is_visible("Coming up") and tab.is_visible("2 homes at Elm Court")
    tab.click("Work list for Elm Court on Wednesday, Mar 3")
    expect tab.texts(css("td:nth-child(-n+3)"))
      == ["2", "Family 2", "555-2", "10", "Family 10", "555-10"]
    expect not tab.is_visible("Cancel this day") and not tab.is_visible(css(".alert"))
  })
}

test "a resident can't read a work list, and the crew can't cancel a day or open a home" {
  play(() => {
    Scene { admin, ann, elm, .. } = booked_for_march_3()
    expect ann.send(Server.days.list()) fails e and e.kind is :forbidden
    expect listed_ids(ann, elm, 3) fails e and e.kind is :forbidden

    (crew, _) = invited("cy", :crew)
    canceling = cancellation(admin, elm, 3)
    expect crew.send(canceling) fails e and e.kind is :forbidden
    expect crew.send(Server.homes.get(home_of(ann).id)) fails e and e.kind is :not_found
  })
}

test "a withdrawal leaves the list, and the short day is flagged until it's filled" with test_tabs {
  play(() => {
    Scene { admin, ann, elm, .. } = booked_for_march_3()
    tick(ann, [3], is_ticked: false)
    _ = add_home(admin, elm, "4", ticks: [3])
    tab = admin.open_tab("/plan")
    expect tab.texts(css(".confirmed .badge")) == ["Below the minimum", "1 more can join"]
    tab.click("Work list for Elm Court on Wednesday, Mar 3")
    expect tab.has_text(css(".alert"), "This day has 1 home, and a trip needs 2.")
    expect tab.texts(css("td strong")) == ["2"]

    confirm_day(admin, elm, 3)
    tab.reload()
    expect tab.texts(css("td strong")) == ["2", "4"] and not tab.is_visible(css(".alert"))
  })
}

test "canceling a day puts its homes back in line, with their ticks" with test_tabs {
  play(() => {
    Scene { admin, ann, elm, .. } = booked_for_march_3()
    tab = admin.open_tab("/days/{march(3)}/{elm}")
    expect tab.is_visible("Homes with no active account get no email, so please phone apartment 2.")
    tab.click("Cancel this day")
    expect tab.has_text(css("dialog"), "please phone apartment 2.")
    tab.click("Cancel the day")
    expect tab.is_visible("No days are confirmed at the moment.")
    expect home_of(ann).status is :waiting and home_of(ann).dates.count(it => it.is_ticked) == 2
  })
}

test "a day that has gained a home isn't canceled from a screen that's behind" {
  play(() => {
    Scene { admin, elm, .. } = booked_for_march_3()
    canceling = cancellation(admin, elm, 3)
    _ = add_home(admin, elm, "4", ticks: [3])
    confirm_day(admin, elm, 3)
    expect admin.send(canceling) fails e and e.code == "changed_elsewhere"
  })
}

test "the coordinator is reminded to phone a home whose account is disabled" with test_tabs {
  play(() => {
    Scene { admin, elm, .. } = booked_for_march_3()
    admin.send(Server.people.set_disabled(id_of(admin, "ann"), true))
    tab = admin.open_tab("/days/{march(3)}/{elm}")
    expect tab.has_text(css("main"), "please phone apartments 2 and 10.")
    tab.click("Cancel this day")
    expect tab.has_text(css("dialog"), "please phone apartments 2 and 10.")
  })
}

test "the apartments to phone are in the order of their doors" with test_tabs {
  play(() => {
    admin = signed_in("admin")
    elm = add_building(admin)
    for apartment in ["2", "10", "3"] { _ = add_home(admin, elm, apartment, ticks: [8]) }
    confirm_day(admin, elm, 8)
    tab = admin.open_tab("/days/{march(8)}/{elm}")
    expect tab.has_text(css("main"), "please phone apartments 2, 3, and 10.")
    expect tab.texts(css("td strong")) == ["2", "3", "10"]
  })
}
