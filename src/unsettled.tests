import calls { Seen }
import test_tabs { css }
import server/scenarios { TestClient, wait }
import ./account { joined, signed_in }
import ./calendar { march }
import ./dates
import ./days
import ./homes { HomePage }
import ./main { play }
import ./model { Household }
import ./neighborhood {
  add_building, add_home, add_two_homes, applicant_of, approval, approve_latest, approved,
  booked_apartments, confirm_day, confirmation, family_in, hold_home, home_of, race, registered,
  set_household, tick, ticks_on,
}
import ./people { invited }
import ./ranking
import ./reports
import ./scenes { Scene, Twins, listed_and_registered, restart_on_twins }

with scenarios

fn tick_and_withdraw(resident: TestClient) {
  for is_ticked in [true, false] { tick(resident, [8], is_ticked) }
}

const held_up = "Apartment 1 has withdrawn this date. Approve or decline its registration first."

test "a day isn't confirmed for a home that has withdrawn it while waiting for approval"
    with test_tabs {
  play(() => {
    Scene { admin, ann, elm, .. } = listed_and_registered("Apt 1")
    confirming = confirmation(admin, elm, 8)
    tick_and_withdraw(ann)
    expect admin.send(confirming) fails e and e.message == held_up
    expect admin.send(Server.days.list()).is_empty()
    expect admin.send(Server.ranking.plan("", 8)).ranked.map(it => (it.date, it.homes))
      == [(march(8), 2)]

    tab = admin.open_tab("/plan/{march(8)}/{elm}")
    expect tab.texts(css(".alert")) == [held_up] and tab.is_disabled("Confirm")
    approve_latest(admin)
    expect confirm_day(admin, elm, 8) fails e
      and e.message.starts_with("This day has too few homes")
  })
}

test "declining discards the withdrawal, and says so first" with test_tabs {
  play(() => {
    Scene { admin, ann, elm, .. } = listed_and_registered("Apt 1")
    tick_and_withdraw(ann)
    (screen, button, answer) = each(
      ("/homes", "Decline Elm Court Apt 1", "Decline"),
      ("/homes/{home_of(ann).id}", "Remove this home", "Remove"),
    )
    tab = admin.open_tab(screen)
    tab.click(button)
    expect tab.has_text(css("dialog"), "This discards its withdrawal of Monday, Mar 8.")
    tab.click(answer)
    confirm_day(admin, elm, 8)
    expect booked_apartments(admin) == ["1", "2"]
  })
}

test "a registration isn't declined from a screen that didn't know of its withdrawal" {
  play(() => {
    Scene { admin, ann, .. } = listed_and_registered("Apt 1")
    declining = Server.homes.remove(home_of(ann).id, Seen.of(:pending), [])
    tick_and_withdraw(ann)
    expect admin.send(declining) fails e
      and e.message == "That home has just withdrawn a date. Look again before you decline it."
    expect ann.send(declining) succeeds
  })
}

test "a later tick on the listed home settles the withdrawal" {
  play(() => {
    Scene { admin, ann, elm, ids } = listed_and_registered("Apt 1")
    tick_and_withdraw(ann)
    admin.send(Server.dates.set(ids[0], march(8), true))
    confirm_day(admin, elm, 8)
    expect booked_apartments(admin) == ["1", "2"]
  })
}

test "a withdrawal doesn't hold up a day that would leave its home out" {
  play(() => {
    admin = signed_in("admin")
    elm = add_building(admin)
    _ = add_home(admin, elm, "1", days_waited: 5, ticks: [8])
    for apartment in ["2", "3", "4"] { _ = add_home(admin, elm, apartment, 6, ticks: [8]) }
    tick_and_withdraw(registered("ann", elm, "1"))
    confirm_day(admin, elm, 8)
    expect booked_apartments(admin) == ["2", "3", "4"]
  })
}

const warning =
  "Apartment 1 is booked for Monday, Mar 8, but a registration for it has withdrawn that date."

test "a booking stands until the approval, and only coordinators are warned" with test_tabs {
  play(() => {
    admin = signed_in("admin")
    elm = add_building(admin)
    for apartment in ["1", "2"] {
      _ = add_home(admin, elm, apartment, days_waited: 5, ticks: [8])
    }

    confirm_day(admin, elm, 8)
    ann = registered("ann", elm, "1")
    tick_and_withdraw(ann)
    expect booked_apartments(admin) == ["1", "2"]

    work_list = "/days/{march(8)}/{elm}"
    expect admin.open_tab(work_list).has_text(css(".alert.no-print"), warning)
    expect admin.open_tab("/homes/{home_of(ann).id}").has_text(css(".alert"), warning)
    expect admin.open_tab("/homes").has_text(css(".applicants"), warning)
    on_site = invited("cy", :crew).0.open_tab(work_list)
    expect on_site.texts(css("td strong")) == ["1", "2"] and not on_site.is_visible(css(".alert"))

    // Bo does as Ann did, for an apartment that was never listed.
    bo = registered("bo", elm, "9")
    tick_and_withdraw(bo)
    HomePage { id, household, .. } = home_of(ann)
    expect home_of(ann) == HomePage { ..home_of(bo), id, household }

    admin.send(approval(admin, ann))
    expect booked_apartments(admin) == ["2"]
    expect admin.send(Server.days.list()).map(it => it.is_short) == [true]
    expect not admin.open_tab(work_list).has_text(css("main"), warning)
  })
}

test "a warning lasts through the day itself, even once the crew has begun, and no longer" {
  play(() => {
    Scene { admin, ann, elm, ids } = listed_and_registered("Apt 1")
    confirm_day(admin, elm, 8)
    tick_and_withdraw(ann)
    wait(24h * 7)
    admin.send(Server.reports.set_connected(ids[1], march(8), elm, true))
    asking = Server.days.work_list(march(8), elm)
    expect admin.send(asking).withdrawals.map(it => it.apartment) == ["1"]
    wait(24h)
    expect admin.send(asking).withdrawals.is_empty()
  })
}

test "a stranger can't hold up a home that has an account, or one in another building" {
  play(() => {
    admin = signed_in("admin")
    (elm, oak) = (add_building(admin), add_building(admin, "Oak House"))
    tick(approved(admin, "ann", elm, "1"), [8])
    _ = add_home(admin, elm, "2", ticks: [8])
    tick_and_withdraw(registered("mal", elm, "1"))
    tick_and_withdraw(registered("max", oak, "2"))
    confirm_day(admin, elm, 8)
    expect booked_apartments(admin) == ["1", "2"]
  })
}

test "a withdrawal that matches several saved homes holds up each of them" {
  play(() => {
    Twins { admin, elm, ids } = restart_on_twins()
    (number, apartment) = each((0, "4B"), (1, "Apt 4B"))
    admin.send(Server.dates.set(ids[number], march(8), true))
    _ = add_home(admin, elm, "2", ticks: [8])
    tick_and_withdraw(registered("ann", elm, "4-B"))
    expect confirm_day(admin, elm, 8) fails e
      and e.message.starts_with("Apartment {apartment} has withdrawn this date.")
  })
}

test "a withdrawal that races a confirmation either stops it or is warned of" {
  play(() => {
    Scene { admin, ann, elm, .. } = listed_and_registered("Apt 1")
    confirming = confirmation(admin, elm, 8)
    withdrawing = Server.dates.set(home_of(ann).id, march(8), false)
    statuses = race([(admin, confirming), (ann, withdrawing)])
    are_booked = applicant_of(admin, ann).withdrawals.map(it => it.is_booked)
    expect (statuses, are_booked)
      == if booked_apartments(admin).is_empty() {
        ([400, 200], [false])
      } else {
        ([200, 200], [true])
      }
  })
}

// ## Several registrations for one home

data Couple { admin: TestClient, ann: TestClient, bo: TestClient, elm: Text, listed_id: Text }

// Ann and then Bo have registered apartment 1, which is listed.
fn registered_twice() -> Couple {
  admin = signed_in("admin")
  elm = add_building(admin)
  listed_id = add_two_homes(admin, elm)[0]
  ann = joined("ann")
  ann.send(Server.homes.register(Household { ..family_in("Apt 1"), contact_name: "Ann" }, elm))
  Couple { bo: registered("bo", elm, "1"), admin, ann, elm, listed_id }
}

const ann_first = "Another registration for this home, by Ann, has withdrawn Monday, March 8. Approve or decline that registration first."

test "a second registration isn't approved until the first one's withdrawal is settled"
    with test_tabs {
  play(() => {
    Couple { admin, ann, bo, elm, .. } = registered_twice()
    tick_and_withdraw(ann)
    expect admin.send(approval(admin, bo)) fails e and e.message == ann_first
    expect confirm_day(admin, elm, 8) fails e and e.message == held_up

    tab = admin.open_tab("/homes")
    expect tab.is_visible(ann_first) and not tab.is_visible("Approve Elm Court 1")
    expect tab.count(css(".applicants a", text: "a home that you listed")) == 2
    if each(true, false) {
      tab.click("Approve Elm Court Apt 1")
      expect home_of(ann).status is :waiting and ticks_on(home_of(ann)) == [10, 15]
    } else {
      tab.click("Decline Elm Court Apt 1")
      expect tab.has_text(css("dialog"), "This discards its withdrawal of Monday, Mar 8.")
      tab.click("Decline")
      tab.click("Approve Elm Court 1")
      expect home_of(bo).status is :waiting and ticks_on(home_of(bo)) == [8, 10, 15]
    }
  })
}

test "nor is it approved from a screen that was opened before the withdrawal" with test_tabs {
  play(() => {
    Couple { admin, ann, bo, elm, .. } = registered_twice()
    confirm_day(admin, elm, 8)
    approving = approval(admin, bo)
    tick_and_withdraw(ann)
    expect admin.send(approving) fails e and e.message == ann_first
    expect admin.open_tab("/days/{march(8)}/{elm}").has_text(css(".alert"), warning)
  })
}

test "withdrawing a date that the listed home hasn't ticked holds up no approval" {
  play(() => {
    Couple { admin, ann, bo, elm, .. } = registered_twice()
    confirm_day(admin, elm, 8)
    approving = approval(admin, bo)
    for is_ticked in [true, false] { tick(ann, [9], is_ticked) }
    admin.send(approving)
    expect home_of(bo).status == :booked(march(8))
  })
}

test "if each has withdrawn a date, all the dates are named, and one has to be declined" {
  play(() => {
    Couple { admin, ann, bo, elm, .. } = registered_twice()
    cy = registered("cy", elm, "01")
    tick(ann, [15, 8], is_ticked: false)
    tick(bo, [10], is_ticked: false)
    anns = ann_first.replace("March 8", "March 8 and Monday, March 15")
    bos = ann_first.replace("Ann", "Family 1").replace("Monday, March 8", "Wednesday, March 10")
    both = "Other registrations for this home, including one by Ann, have withdrawn Monday, March 8 and Wednesday, March 10 and Monday, March 15. Approve or decline those registrations first."
    for (resident, reason) in [(ann, bos), (bo, anns), (cy, both)] {
      expect admin.send(approval(admin, resident)) fails e and e.message == reason
    }

    admin.send(Server.homes.remove(home_of(bo).id, Seen.of(:pending), [march(10)]))
    admin.send(approval(admin, ann))
    expect ticks_on(home_of(ann)) == [10]
  })
}

test "if both have withdrawn the same date, one still has to be declined" {
  play(() => {
    Couple { admin, ann, bo, listed_id, .. } = registered_twice()
    for resident in [copy ann, copy bo] { tick(resident, [8], is_ticked: false) }
    expect admin.send(approval(admin, ann)) fails e
      and e.message == ann_first.replace("Ann", "Family 1")
    expect admin.send(approval(admin, bo)) fails e and e.message == ann_first

    admin.send(Server.homes.remove(home_of(ann).id, Seen.of(:pending), [march(8)]))
    admin.send(approval(admin, bo))
    expect home_of(bo).id == listed_id and ticks_on(home_of(bo)) == [10, 15]
  })
}

test "an approval is refused for another's withdrawal before it is for the notes' length"
    with test_tabs {
  play(() => {
    Couple { admin, ann, bo, listed_id, .. } = registered_twice()
    set_household(admin, listed_id, Household { ..family_in("1"), note: "a".repeat(200) })
    set_household(bo, home_of(bo).id, Household { ..family_in("1"), note: "b".repeat(200) })
    tick(ann, [8], is_ticked: false)
    expect admin.send(approval(admin, bo)) fails e and e.message == ann_first

    tick(ann, [8])
    tab = admin.open_tab("/homes")
    tab.click("Approve Elm Court 1")
    expect tab.has_text(css("body"), "The two notes come to over 300 characters.")
    expect home_of(bo).status is :pending
  })
}

test "a withdrawal that appears beside a registration stops one press of Approve" with test_tabs {
  play(() => {
    Scene { admin, ann, .. } = listed_and_registered()
    tab = admin.open_tab("/homes")
    tick_and_withdraw(ann)
    wait(1m)
    tab.click("Approve Elm Court 1")
    expect home_of(ann).status is :pending
    tab.click("Approve Elm Court 1")
    expect home_of(ann).status is :waiting
  })
}

test "a withdrawal holds up the approval until it's ticked again or has passed, even in a hold" {
  play(() => {
    Couple { admin, ann, bo, elm, listed_id } = registered_twice()
    hold_home(admin, listed_id)
    tick_and_withdraw(ann)
    tick(bo, [8])
    expect admin.send(approval(admin, bo)) fails e and e.message == ann_first
    _ = approved(admin, "cy", elm, "2")
    match each(0, 1, 2) {
      0 => tick(ann, [8])
      1 => admin.send(Server.dates.set(listed_id, march(8), true))
      else => {
        wait(24h * 7)
        expect admin.send(approval(admin, bo)) fails e and e.message == ann_first
        wait(24h)
      }
    }

    admin.send(approval(admin, bo))
    expect home_of(bo).id == listed_id
  })
}

test "a withdrawal that races another's approval stops it, unless it comes too late to count" {
  play(() => {
    Couple { admin, ann, bo, .. } = registered_twice()
    approving = approval(admin, bo)
    withdrawing = Server.dates.set(home_of(ann).id, march(8), false)
    statuses = race([(admin, approving), (ann, withdrawing)])
    unsettled = applicant_of(admin, ann).withdrawals.size
    expect (statuses, unsettled)
      == if home_of(bo).status is :pending { ([400, 200], 1) } else { ([200, 200], 0) }
  })
}
