import calls { Edit }
import test_tabs { css }
import server/scenarios { TestClient, becomes_true, checkpoint, kill, start, wait }
import ./account { signed_in }
import ./calendar { march }
import ./dates
import ./days
import ./inbox { mail_to }
import ./main { play }
import ./neighborhood {
  add_building, add_home, add_two_homes, approved, cancel_day, confirm_day, confirmation, family_in,
  home_of, listed_ids, move_day, moving, race, registered, set_crews, tick, tile,
}
import ./homes
import ./model { Household }
import ./people { invited }
import ./roster

with scenarios

test "a day books the longest-waiting approved homes that can be there" {
  play(() => {
    admin = signed_in("admin")
    elm = add_building(admin)
    for (apartment, days_waited) in [("1", 2), ("2", 9), ("3", 1), ("4", 5)] {
      _ = add_home(admin, elm, apartment, days_waited, ticks: [8])
    }

    _ = add_home(admin, elm, "5", days_waited: 30, ticks: [9])
    tick(registered("mal", elm, "6"), [8])
    confirm_day(admin, elm, 8)
    candidates = admin.send(Server.booking.review(march(8), elm)).candidates
    expect candidates.map(it => "{it.apartment} {it.verdict.name}")
      == ["2 already_booked", "4 already_booked", "1 already_booked", "3 left_out"]
    expect confirm_day(admin, elm, 8) fails e and e.message == "This day is full."
  })
}

test "homes that have waited as long go in the order that they were added, across a restart" {
  play(() => {
    admin = signed_in("admin")
    elm = add_building(admin)
    for apartment in ["9", "7"] { _ = add_home(admin, elm, apartment, ticks: [8]) }
    kill()
    start([])
    for apartment in ["8", "1", "2"] { _ = add_home(admin, elm, apartment, ticks: [8]) }
    confirm_day(admin, elm, 8)
    visits = admin.send(Server.days.work_list(march(8), elm)).visits
    expect visits.map(it => it.apartment) == ["9", "7", "8"]
  })
}

test "a lone home gets a day only once it has passed the maximum wait" {
  play(() => {
    admin = signed_in("admin")
    elm = add_building(admin)
    _ = add_home(admin, elm, "1", days_waited: 10, ticks: [8])
    _ = add_home(admin, elm, "2", days_waited: 50)  // It's overdue, but won't be home.
    expect confirm_day(admin, elm, 8) fails e
      and e.message.starts_with("This day has too few homes")
    wait(24h)
    confirm_day(admin, elm, 8)
  })
}

test "withdrawing a booked date puts the home back in line, in its old place" with test_tabs {
  play(() => {
    admin = signed_in("admin")
    elm = add_building(admin)
    ann = approved(admin, "ann", elm, "1")
    tick(ann, [8, 9])
    _ = add_home(admin, elm, "2", ticks: [8, 9])
    confirm_day(admin, elm, 8)
    expect confirm_day(admin, elm, 9) fails e
      and e.message == "No waiting home has ticked this date."

    tab = ann.open_tab("/home")
    expect tab.is_visible("Booked for Monday, Mar 8") and tile(tab, 8) == "Booked, 1 neighbor"
    expect tile(tab, 9) == "" and not tab.is_visible("Remove this home")
    removing = Server.homes.remove(home_of(ann).id, Seen.of(:booked(march(8))))
    expect ann.send(removing) fails e
      and e.message == "This home is booked. Withdraw its date first."

    tab.click("Withdraw this date")
    tab.click("Withdraw")
    expect tab.is_visible("Waiting for a day") and tab.is_visible("1 of 2")
    expect not tab.is_checked("Monday, Mar 8")
    expect confirm_day(admin, elm, 8) fails e
      and e.message == "No waiting home has ticked this date."
  })
}

test "a booking outlasts a corrected wait and a new phone number" {
  play(() => {
    admin = signed_in("admin")
    elm = add_building(admin)
    ids = ["1", "2"].map(it => add_home(admin, elm, it, days_waited: 5, ticks: [8]))
    confirm_day(admin, elm, 8)

    february = Date { year: 2027, month: 2, day: 24 }
    _ = admin.send(Server.roster.set_waiting_since(ids[0], Edit.of(february, Date {
      ..february,
      day: 20,
    })))

    changed = Household { ..family_in("2"), phone: "777" }
    _ = admin.send(Server.homes.update(ids[1], Edit.of(family_in("2"), changed)))

    expect admin.send(Server.roster.list()).map(it => "{it.stage.name} {it.days_waited else 0}")
      == ["booked 9", "booked 5"]
    expect admin.send(Server.days.work_list(march(8), elm)).visits.map(it => it.phone)
      == ["555-1", "777"]
  })
}

test "a date is closed to other buildings once every crew is out" with test_tabs {
  play(() => {
    admin = signed_in("admin")
    (elm, oak) = (add_building(admin), add_building(admin, "Oak House"))
    for id in [copy elm, copy oak] { _ = add_home(admin, id, "1", days_waited: 20, ticks: [8]) }
    confirm_day(admin, elm, 8)
    expect confirm_day(admin, oak, 8) fails e
      and e.message == "Every crew is booked elsewhere on that date."
    bo = approved(admin, "bo", oak, "2")
    expect tile(bo.open_tab("/home"), 8) == "Crew busy" and tick(bo, [8]) fails _

    set_crews(admin, 2)
    confirm_day(admin, oak, 8)
    expect set_crews(admin, 1) fails e
      and e.message == "More days than that are confirmed for Monday, March 8. Cancel one first."
  })
}

test "a resident sees whether a confirmed day has room" with test_tabs {
  play(() => {
    admin = signed_in("admin")
    elm = add_building(admin)
    for apartment in ["1", "2"] { _ = add_home(admin, elm, apartment, ticks: [8]) }
    confirm_day(admin, elm, 8)
    ann = approved(admin, "ann", elm, "4")
    expect tile(ann.open_tab("/home"), 8) == "Crew has room, 2 neighbors"

    _ = add_home(admin, elm, "3", ticks: [8])
    confirm_day(admin, elm, 8)
    expect tile(ann.open_tab("/home"), 8) == "Full, standby only, 3 neighbors"
  })
}

test "neighbors aren't shown a day for one overdue home, but can join it" with test_tabs {
  play(() => {
    admin = signed_in("admin")
    elm = add_building(admin, min_homes: 3)
    _ = add_home(admin, elm, "1", days_waited: 20, ticks: [8])
    ann = approved(admin, "ann", elm, "2")
    expect tile(ann.open_tab("/home"), 8) == "Needs you +1, 1 neighbor"
    confirm_day(admin, elm, 8)
    expect tile(ann.open_tab("/home"), 8) == "Needs you +1, 1 neighbor"
    tick(ann, [8])
    confirm_day(admin, elm, 8)
    expect tile(ann.open_tab("/home"), 8) == "Booked, 1 neighbor"
  })
}

// Anyone can join and register in any building, so Ann could be behind this account too.
test "a home that isn't approved can't tell that the crew is going to another building" {
  play(() => {
    admin = signed_in("admin")
    (elm, oak) = (add_building(admin), add_building(admin, "Oak House"))
    _ = add_home(admin, elm, "1", days_waited: 20, ticks: [8])
    mal = registered("mal", oak, "9")
    before = home_of(mal)
    confirm_day(admin, elm, 8)
    expect home_of(mal).dates.map(it => it.outlook) == before.dates.map(it => it.outlook)
    expect tick(mal, [8]) succeeds
  })
}

// ## The review screen

test "a coordinator reviews the best day, confirms it and gets its work list" with test_tabs {
  play(() => {
    admin = signed_in("admin")
    elm = add_building(admin)
    for (apartment, days_waited) in [("1", 2), ("2", 12), ("3", 1), ("4", 10)] {
      _ = add_home(admin, elm, apartment, days_waited, ticks: [8])
    }

    tab = admin.open_tab("/")
    tab.click("Review Elm Court on Monday, Mar 8")
    expect tab.is_visible("Confirming books 3 homes.")
    expect tab.texts(css("td a")) == ["2", "4", "1", "3"]
    expect tab.texts(css("td:nth-child(4)")) == ["12 days, overdue", "10 days", "2 days", "1 day"]
    expect tab.texts(css("td .badge"))
      == ["Will be booked", "Will be booked", "Will be booked", "Stays in line"]

    tab.set_network(each(:ok, :lost_reply(1)))
    tab.click("Confirm")
    expect becomes_true(45s, () => tab.is_visible("Work list for Elm Court"))
    expect tab.texts(css("td strong")) == ["1", "2", "4"]
  })
}

test "a home that withdraws while the coordinator is looking isn't booked" with test_tabs {
  play(() => {
    admin = signed_in("admin")
    elm = add_building(admin)
    ann = approved(admin, "ann", elm, "1")
    tick(ann, [8])
    for apartment in ["2", "3"] { _ = add_home(admin, elm, apartment, ticks: [8]) }

    // Ann's withdrawal overtakes the confirmation, which is on a slow connection.
    tab = admin.open_tab("/plan/{march(8)}/{elm}")
    tab.set_network(:late_request(2s))
    tab.click("Confirm")
    tick(ann, [8], is_ticked: false)
    tab.set_network(:ok)
    expect becomes_true(
      15s,
      () => tab.has_text(css("body"), "The homes for this day have changed."),
    )
    expect admin.send(Server.days.list()).is_empty()

    tab.click("Confirm")
    expect tab.texts(css("td strong")) == ["2", "3"] and home_of(ann).status is :waiting
  })
}

// ## Adding to a day that changes

// Homes 1 and 2 are booked for March 8, and Ann's home 3 has ticked only that date. Cy is a second
// coordinator.
data Addition { admin: TestClient, cy: TestClient, ann: TestClient, elm: Text, ids: List<Text> }

fn ready_to_add(days_waited: Int = 11) -> Addition {
  admin = signed_in("admin")
  elm = add_building(admin)
  ids = add_two_homes(admin, elm)
  confirm_day(admin, elm, 8)
  _ = add_home(admin, elm, "3", days_waited, ticks: [8])
  ann = approved(admin, "ann", elm, "3")
  (cy, _) = invited("cy", :coordinator)
  wait(20s)  // for the mail about that
  Addition { admin, cy, ann, elm, ids }
}

// Gives each day as its day of March, and its number of homes.
fn confirmed_days(admin: TestClient) -> List<(Int, Int)> {
  admin.send(Server.days.list()).map(it => (Int(it.date.day), it.homes))
}

const day_changed = "This day has changed since you opened it."

test "adding a home to a day that has moved doesn't bring the old date back" with test_tabs {
  play(() => {
    Addition { admin, cy, ann, elm, .. } = ready_to_add()
    tab = admin.open_tab("/plan/{march(8)}/{elm}")
    expect tab.texts(css("td .badge")) == ["Will be booked", "Already booked", "Already booked"]
    since = checkpoint()
    move_day(cy, elm, 8, 10)
    wait(each(0s, 1m, 1h))
    tab.click("Confirm")
    expect confirmed_days(admin) == [(10, 2)] and tab.has_text(css("body"), day_changed)
    expect home_of(ann).status is :waiting and mail_to("ann", since).is_empty()

    if each(false, true) { tab.reload() }
    expect tab.texts(css("td .badge")) == ["Will be booked"]
    tab.click("Confirm")
    expect confirmed_days(admin) == [(8, 1), (10, 2)]
  })
}

test "adding a home to a day that has been canceled doesn't bring it back" with test_tabs {
  play(() => {
    Addition { admin, cy, elm, ids, .. } = ready_to_add()
    tab = admin.open_tab("/plan/{march(8)}/{elm}")
    is_canceled = each(true, false)
    if is_canceled {
      for id in ids { cy.send(Server.dates.set(id, march(8), false)) }
      cancel_day(cy, elm, 8)
    }

    wait(each(0s, 1m))
    tab.click("Confirm")
    expect confirmed_days(admin) == if is_canceled { [] } else { [(8, 3)] }
    expect tab.has_text(css("body"), day_changed) == is_canceled
  })
}

type Change = moved | moved_and_back | canceled | emptied_and_canceled | one_withdrew | rebooked

fn make_change(scene: Addition, change: Change) {
  Addition { cy, ann, elm, ids, .. } = scene
  match change {
    :moved => move_day(cy, elm, 8, 10)
    :moved_and_back => {
      move_day(cy, elm, 8, 10)
      tick(ann, [8], is_ticked: false)
      move_day(cy, elm, 10, 8)
      tick(ann, [8])
    }
    :canceled | :emptied_and_canceled => cancel_day(cy, elm, 8)
    :one_withdrew => cy.send(Server.dates.set(ids[0], march(8), false))
    :rebooked => {
      tick(ann, [8], is_ticked: false)
      for is_ticked in [false, true] { cy.send(Server.dates.set(ids[0], march(8), is_ticked)) }
      confirm_day(cy, elm, 8)
      tick(ann, [8])
    }
  }
}

test "any change to the day refuses one confirmation, whether or not the page has refreshed"
    with test_tabs {
  set_time_limit(2m)
  play(() => {
    (scene, change) = (ready_to_add(), Change.all[each(0..Change.all.size)])
    Addition { admin, ann, elm, ids, .. } = scene
    if change is :emptied_and_canceled {
      for id in ids { admin.send(Server.dates.set(id, march(8), false)) }
    }

    (tab, confirming) = (admin.open_tab("/plan/{march(8)}/{elm}"), confirmation(admin, elm, 8))
    is_behind = each(false, true)
    if is_behind { tab.set_network(:offline) }
    make_change(scene, change)
    wait(1m)
    before = confirmed_days(admin)
    expect admin.send(confirming) fails e and e.message.starts_with(day_changed)

    tab.set_network(:ok)
    tab.click("Confirm")
    expect tab.has_text(css("body"), day_changed)
    expect confirmed_days(admin) == before and home_of(ann).status is :waiting
    tab.click("Confirm")
    expect home_of(ann).status == :booked(march(8))
  })
}

test "the coordinator is told of the change even if what's left can't be confirmed" with test_tabs {
  play(() => {
    Addition { admin, cy, elm, .. } = ready_to_add(days_waited: 1)
    (tab, confirming) = (admin.open_tab("/plan/{march(8)}/{elm}"), confirmation(admin, elm, 8))
    move_day(cy, elm, 8, 10)
    wait(1m)
    expect tab.has_text(css("body"), day_changed) and tab.is_disabled("Confirm")
    expect admin.send(confirming) fails e and e.message.starts_with(day_changed)

    _ = add_home(cy, elm, "4", ticks: [8])
    wait(1m)
    tab.click("Confirm")
    expect confirmed_days(admin) == [(10, 2)]
  })
}

test "a day that was opened as a new one isn't added to once someone else has confirmed it" {
  play(() => {
    admin = signed_in("admin")
    elm = add_building(admin)
    id = add_home(admin, elm, "1", days_waited: 20, ticks: [8])
    confirming = confirmation(admin, elm, 8)
    admin.send(confirming)
    for is_ticked in [false, true] { admin.send(Server.dates.set(id, march(8), is_ticked)) }
    expect admin.send(confirming) fails e and e.message.starts_with(day_changed)
  })
}

test "a day that was opened as a new one is confirmed if another has come and gone" with test_tabs {
  play(() => {
    (admin, (cy, _)) = (signed_in("admin"), invited("cy", :coordinator))
    elm = add_building(admin)
    ids = add_two_homes(admin, elm)
    tab = admin.open_tab("/plan/{march(8)}/{elm}")
    confirm_day(cy, elm, 8)
    wait(each(0s, 1m))
    cancel_day(cy, elm, 8)
    wait(1m)
    tab.click("Confirm")
    expect confirmed_days(admin) == [(8, 2)] and listed_ids(admin, elm, 8) == ids
  })
}

test "of an addition and a move at once, just one succeeds, and there's still one day" {
  play(() => {
    Addition { admin, elm, .. } = ready_to_add()
    statuses = race([(admin, confirmation(admin, elm, 8)), (admin, moving(admin, elm, 8, 10))])
    expect statuses.count(it => it == 200) == 1
    expect confirmed_days(admin) == if statuses[0] == 200 { [(8, 3)] } else { [(10, 2)] }
  })
}

// ## Time, races and crashes

test "a confirmation that was prepared days ago is refused once its date is too near or past" {
  play(() => {
    admin = signed_in("admin")
    elm = add_building(admin)
    _ = add_home(admin, elm, "1", days_waited: 20, ticks: [3])
    confirming = confirmation(admin, elm, 3)
    wait(24h)
    expect admin.send(confirming) fails e and e.message == "That date is too soon for the crew."
    wait(48h)
    expect admin.send(confirming) fails e and e.message == "That date has passed."
  })
}

test "of two confirmations at once that want the same homes or the same crew, one succeeds" {
  play(() => {
    admin = signed_in("admin")
    (elm, oak) = (add_building(admin), add_building(admin, "Oak House"))
    for id in [copy elm, copy oak] { _ = add_home(admin, id, "1", days_waited: 20, ticks: [8, 9]) }
    rival = if each(true, false) {
      confirmation(admin, elm, 9)
    } else {
      confirmation(admin, oak, 8)
    }

    expect race([(admin, confirmation(admin, elm, 8)), (admin, rival)]).count(it => it == 200) == 1
    expect admin.send(Server.days.list()).size == 1
  })
}

test "a withdrawal that races a confirmation always leaves the home unbooked" {
  play(() => {
    admin = signed_in("admin")
    elm = add_building(admin, min_homes: 1)
    ann = approved(admin, "ann", elm, "1")
    tick(ann, [8])
    confirming = confirmation(admin, elm, 8)
    withdrawing = Server.dates.set(home_of(ann).id, march(8), false)
    _ = race([(admin, confirming), (ann, withdrawing)])
    expect home_of(ann).status is :waiting
  })
}

test "a day is booked whole and once, even if the server crashes or its disk fails" {
  set_time_limit(5m)
  play(() => {
    admin = signed_in("admin")
    elm = add_building(admin)
    for apartment in ["1", "2"] { _ = add_home(admin, elm, apartment, ticks: [8]) }
    (same_call, confirming) =
      (admin.with_header("idempotency-key", "k1"), confirmation(admin, elm, 8))
    _ = simulate(() => same_call.post_call(confirming))
    same_call.send(confirming)
    kill()
    start([])
    expect admin.send(Server.days.list()).map(day => day.homes) == [2]
  })
}
