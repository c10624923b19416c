import calls { Edit }
import test_tabs { css }
import time { Date }
import server/scenarios { checkpoint, wait }
import ./account { signed_in }
import ./calendar { march }
import ./dates
import ./days
import ./homes
import ./inbox { letters_to, on_hold }
import ./main { play }
import ./model { Reason }
import ./neighborhood {
  add_building, add_home, add_two_homes, approved, booked_apartments, confirm_day, confirmation,
  finish_day, hold_home, hold_on, home_of, page_of, race, registered, release_home, set_time_zone,
  tile,
}
import ./people { id_of, invited }
import ./phoning
import ./ranking
import ./reports
import ./roster
import ./booking
import ./scenes { Scene, handed_over }

with scenarios

test "a held home's wait stands still, and it rejoins the line by what's left of it" {
  play(() => {
    admin = signed_in("admin")
    elm = add_building(admin)
    ids = [("1", 8), ("2", 5), ("3", 3), ("4", 1)].map(((apartment, days_waited)) => {
      add_home(admin, elm, apartment, days_waited, ticks: [15])
    })

    hold_home(admin, ids[0])
    wait(24h * 7)
    page = page_of(admin, ids[0])
    expect page.days_waited == 8 and not page.is_overdue and page.standing is none
    row = admin.send(Server.roster.list())[0]
    expect row.stage is :held and row.days_waited == 8
    correcting = Server.roster.set_waiting_since(ids[0], Edit.of(page.waiting_since, march(1)))
    expect admin.send(correcting) fails e
      and e.message == "A wait can't be corrected during a hold."

    if each(true, false) {
      release_home(admin, ids[0])
      expect page_of(admin, ids[0]).waiting_since == Date { year: 2027, month: 2, day: 28 }
      confirm_day(admin, elm, 15)
      expect booked_apartments(admin) == ["1", "2", "3"]
      wait(48h)
      expect not page_of(admin, ids[0]).is_overdue
      wait(24h)
      expect page_of(admin, ids[0]).is_overdue
    } else {
      wait(24h)
      release_home(admin, ids[0])
      confirm_day(admin, elm, 15)
      expect booked_apartments(admin) == ["2", "3", "4"]
    }
  })
}

test "a home is released with the wait that it had, even if the time zone has moved west" {
  play(() => {
    admin = signed_in("admin")
    id = add_home(admin, add_building(admin), "1", days_waited: 20)
    hold_home(admin, id)
    set_time_zone(admin, "Pacific/Pago_Pago")  // It's still February 28 there.
    expect page_of(admin, id).days_waited == 20 and not page_of(admin, id).is_overdue
    release_home(admin, id)
    expect page_of(admin, id).days_waited == 20 and page_of(admin, id).is_overdue
  })
}

test "a held home looks removed to its neighbors, but keeps its apartment" {
  play(() => {
    admin = signed_in("admin")
    elm = add_building(admin)
    ids = ["1", "2"].map(it => add_home(admin, elm, it, days_waited: 5, ticks: [8]))
    _ = add_home(admin, elm, "3", days_waited: 5)
    ann = approved(admin, "ann", elm, "3")
    expect counts_on_march_8(home_of(ann)) == "2 neighbors, 3 of 3"

    confirming = confirmation(admin, elm, 8)
    hold_home(admin, ids[0])
    during_hold = home_of(ann)
    expect counts_on_march_8(during_hold) == "1 neighbors, 2 of 2"
    expect admin.send(Server.ranking.plan("", 8)).ranked.is_empty()
    expect admin.send(confirming) fails e and e.message.starts_with("This day has too few homes")
    expect add_home(admin, elm, "Apt 1") fails e
      and e.message == "That apartment is already listed in this building."

    admin.send(Server.homes.remove(ids[0], Seen.of(page_of(admin, ids[0]).status)))
    expect home_of(ann) == during_hold
  })
}

fn counts_on_march_8(page: homes.HomePage) -> Text {
  standing = page.standing else panic("it isn't in line")
  choice = page.dates.first_where(it => it.date == march(8)) else panic("it isn't shown")
  "{choice.neighbors} neighbors, {standing.place} of {standing.in_line}"
}

test "a held home keeps nobody from a day, and takes nobody's place when it's released" {
  play(() => {
    admin = signed_in("admin")
    elm = add_building(admin)
    id = add_home(admin, elm, "1", days_waited: 9)
    hold_home(admin, id)
    admin.send(Server.dates.set(id, march(8), true))
    others = ["2", "3", "4"].map(it => add_home(admin, elm, it, days_waited: 5, ticks: [8]))
    confirm_day(admin, elm, 8)
    expect hold_home(admin, others[0]) fails e and e.message == only_waiting

    has_withdrawn = each(false, true)
    if has_withdrawn { admin.send(Server.dates.set(id, march(8), false)) }
    release_home(admin, id)
    expect booked_apartments(admin) == ["2", "3", "4"]

    admin.send(Server.dates.set(others[2], march(8), false))
    offered = confirmation_ids(admin, elm)
    expect offered == if has_withdrawn { [] } else { [id] }
    expect admin.send(Server.days.list())[0].can_add == offered.size
  })
}

fn confirmation_ids(admin: scenarios.TestClient, building_id: Str) -> List<Text> {
  admin.send(Server.booking.review(march(8), building_id)).terms.chosen_ids
}

const only_waiting = "Only a waiting home can be put on hold."

test "a hold needs a remark, and a home that's waiting" {
  play(() => {
    admin = signed_in("admin")
    elm = add_building(admin, min_homes: 1)
    (connected, id) = (add_home(admin, elm, "1", ticks: [3]), add_home(admin, elm, "2"))
    confirm_day(admin, elm, 3)
    wait(48h)
    admin.send(Server.reports.set_connected(connected, march(3), elm, true))
    expect hold_home(admin, id, " ") fails e and e.message == "Say what has to be done."
    hold_home(admin, id, "é".repeat(200))
    for other in [home_of(registered("ann", elm, "3")).id, connected, id] {
      expect hold_home(admin, other) fails e and e.message == only_waiting
    }
  })
}

test "only a coordinator holds or releases a home, or removes one that's held" {
  play(() => {
    admin = signed_in("admin")
    (ann, (crew, _)) = (approved(admin, "ann", add_building(admin), "1"), invited("cy", :crew))
    id = home_of(ann).id
    for caller in [copy ann, copy crew] {
      expect hold_home(caller, id) fails e and e.kind is :forbidden
    }

    hold_home(admin, id)
    releasing = Server.holds.release(id, Seen.of(hold_on(home_of(ann))))
    for caller in [copy ann, crew] {
      expect caller.send(releasing) fails e and e.kind is :forbidden
    }

    expect ann.send(Server.homes.remove(id, Seen.of(home_of(ann).status))) fails e
      and e.message == "Only a coordinator can remove a home that's on hold."
  })
}

test "a release isn't repeated, and doesn't end a hold that the coordinator hasn't seen" {
  play(() => {
    admin = signed_in("admin")
    id = add_home(admin, add_building(admin), "1")
    hold_home(admin, id)
    releasing = Server.holds.release(id, Seen.of(hold_on(page_of(admin, id))))
    admin.send(releasing)
    expect admin.send(releasing) fails e and e.message == "This home isn't on hold."
    hold_home(admin, id, "No stove yet")
    expect admin.send(releasing) fails e and e.code == "changed_elsewhere"
  })
}

test "of a hold and a confirmation at once, just one succeeds" {
  play(() => {
    admin = signed_in("admin")
    elm = add_building(admin)
    id = add_home(admin, elm, "1", days_waited: 20, ticks: [8])
    hold = Server.holds.hold(id, "Meter is missing")
    statuses = race([(admin, confirmation(admin, elm, 8)), (admin, hold)])
    is_held = page_of(admin, id).status is :held(_)
    expect statuses == if is_held { [400, 200] } else { [200, 400] }
    expect admin.send(Server.days.list()).is_empty() == is_held
  })
}

// ## The screens

test "a coordinator holds a home, finds it from the plan, and releases it" with test_tabs {
  play(() => {
    admin = signed_in("admin")
    elm = add_building(admin)
    (id, _) = (add_home(admin, elm, "1", days_waited: 20), add_home(admin, elm, "2"))
    ann = approved(admin, "ann", elm, "1")
    office = admin.open_tab("/homes/{id}")
    office.click("Put on hold")
    office.type("Remark", "a".repeat(201))
    office.click("Hold")
    expect office.is_visible("Keep the remark to 200 characters.")
    office.type("Remark", "Meter is missing")
    office.click("Hold")
    expect not office.is_visible("Correct the wait") and not office.is_visible("Put on hold")
    expect not office.is_visible(css("dialog"))

    wait(48h)
    tab = ann.open_tab("/home")
    expect tab.is_visible("On hold since Monday, Mar 1") and tab.is_visible("Meter is missing")
    expect tab.has_text(css(".banner"), "your ticks don't count")
    expect tab.texts(css(".standing dd")) == ["20 days"]
    expect not tab.is_visible("Remove this home") and not tab.is_visible("Release apartment 1")
    tab.click("Monday, Mar 8")
    expect tab.is_checked("Monday, Mar 8") and tile(tab, 8) == ""

    office.click("Buildings")
    expect office.texts(css(".status")) == ["0 connected", "0 booked", "1 waiting", "1 on hold"]
    office.click("Plan")
    expect office.texts(css(".stats dt + dd")) == ["1", "0", "1", "0", "0"]
    expect office.is_visible("No date has enough homes yet.")
    office.click("See all homes on hold")
    expect office.texts(css("tbody td")).join("|") == "1|Elm Court|Family 1|555-1|On hold|20|1"

    office.click(css(".row-link"))
    office.click("Release apartment 1")
    office.click(css("dialog button", text: "Release"))
    expect office.texts(css(".standing dd")) == ["1 of 2", "20 days", "0"]
    office.click("Plan")
    expect office.texts(css(".ranked .leaf strong")) == ["Mar 8"]
  })
}

// ## "We're ready"

test "requests are listed oldest first, and one that's turned down can be made again"
    with test_tabs {
  play(() => {
    admin = signed_in("admin")
    elm = add_building(admin)
    _ = add_building(admin, "Oak House")
    (ann, bo) = (approved(admin, "ann", elm, "1"), approved(admin, "bo", elm, "2"))
    hold_home(admin, home_of(ann).id, "No stove yet")
    hold_home(admin, home_of(bo).id)
    tab = bo.open_tab("/home")
    tab.click("We're ready")
    expect tab.has_text(css(".banner"), "You've told the coordinator that you're ready.")
    for resident in [copy ann, copy bo] {
      resident.send(Server.holds.say_ready(home_of(resident).id))
    }

    expect home_of(ann).status is :held(_) and home_of(bo).status is :held(_)

    office = admin.open_tab("/plan")
    expect office.texts(css(".stats dt + dd")) == ["0", "0", "2", "0", "0"]
    expect office.texts(css(".requests a, .requests q"))
      == ["Elm Court 2", "Meter is missing", "Elm Court 1", "No stove yet"]

    wait(20s)
    since = checkpoint()
    office.click("Turn down Elm Court 2")
    expect not office.has_text(css("dialog"), "please phone")
    office.type("Remark", "Send the stove's certificate")
    office.click("Keep on hold")
    expect office.texts(css(".requests a")) == ["Elm Court 1"]
    expect letters_to("bo", since) == [
      "The coordinator doesn't think that your home is ready yet. | Remark: Send the stove's certificate | {on_hold}",
    ]

    expect tab.texts(css(".why")) == [
      "Held by the coordinator, and the last request was turned down: Send the stove's certificate",
    ]
    tab.click("We're ready")
    office.reload()
    expect office.texts(css(".requests a")) == ["Elm Court 1", "Elm Court 2"]

    office.click("Release Elm Court 1")
    office.click(css("dialog button", text: "Release"))
    expect office.texts(css(".requests a")) == ["Elm Court 2"] and home_of(ann).status is :waiting

    admin.send(Server.people.set_disabled(id_of(admin, "bo"), true))
    office.click("Turn down Elm Court 2")
    expect office.has_text(css("dialog"), "please phone apartment 2.")
    office.click("Cancel")
    office.type("Building", "Oak House")
    expect not office.is_visible(css(".requests"))
  })
}

test "only a held home's own resident can ask, and only the request that was seen is turned down" {
  play(() => {
    admin = signed_in("admin")
    elm = add_building(admin)
    (ann, bo) = (approved(admin, "ann", elm, "1"), approved(admin, "bo", elm, "2"))
    id = home_of(ann).id
    asking = Server.holds.say_ready(id)
    expect ann.send(asking) fails e and e.message == "This home isn't on hold."
    hold_home(admin, id)
    expect bo.send(asking) fails e and e.kind is :not_found
    expect admin.send(asking) fails e and e.kind is :forbidden
    expect admin.send(Server.holds.turn_down(id, Seen.of(hold_on(home_of(ann))), "No")) fails e
      and e.message == "This home hasn't said that it's ready."

    ann.send(asking)
    seen = Seen.of(hold_on(home_of(ann)))
    expect admin.send(Server.holds.turn_down(id, seen, " ")) fails e
      and e.message == "Say what has to be done."
    turning_down = Server.holds.turn_down(id, seen, "Meter is missing")
    expect ann.send(turning_down) fails e and e.kind is :forbidden
    admin.send(turning_down)
    ann.send(asking)
    expect admin.send(turning_down) fails e and e.code == "changed_elsewhere"
  })
}

test "a release, a refusal and a second request at once leave the home released or refused" {
  play(() => {
    admin = signed_in("admin")
    ann = approved(admin, "ann", add_building(admin), "1")
    id = home_of(ann).id
    hold_home(admin, id)
    ann.send(Server.holds.say_ready(id))
    seen = Seen.of(hold_on(home_of(ann)))
    statuses = race([
      (admin, Server.holds.release(id, seen)),
      (admin, Server.holds.turn_down(id, seen, "Not yet")),
      (ann, Server.holds.say_ready(id)),
    ])

    is_released = home_of(ann).status is :waiting
    expect (statuses[0] == 200, statuses[1] == 200) == (is_released, not is_released)
    expect is_released or hold_on(home_of(ann)).remark == "Not yet"
  })
}

// ## Held homes to phone

test "the plan lists a held home to phone for as long as it has no active account" with test_tabs {
  play(() => {
    admin = signed_in("admin")
    elm = add_building(admin)
    ids = add_two_homes(admin, elm)
    confirm_day(admin, elm, 8)
    ann = approved(admin, "ann", elm, "1")
    (crew, _) = invited("cy", :crew)
    wait(24h * 7)
    tab = admin.open_tab("/plan")
    reason = each(Reason.not_ready, :out_of_time)
    finish_day(crew, elm, 8, reason, "Clear the kitchen")
    wait(1m)
    if reason is :out_of_time {
      expect not tab.is_visible(css(".to-phone"))
      return
    }

    expect tab.texts(css(".to-phone :is(a, small)")) == [
      "Elm Court 2",
      "On hold since Monday, Mar 8 · Not ready: Clear the kitchen",
      "Family 2 · 555-2",
      "555-2",
    ]

    for caller in [ann, crew] {
      expect caller.send(Server.phoning.held_homes("")) fails e and e.kind is :forbidden
    }

    admin.send(Server.people.set_disabled(id_of(admin, "ann"), true))
    wait(1m)
    expect tab.texts(css(".to-phone .door")) == ["Elm Court 1", "Elm Court 2"]
    release_home(admin, ids[1])
    wait(1m)
    expect tab.texts(css(".to-phone .door")) == ["Elm Court 1"]
  })
}

test "a disabled account's request stays on the plan, and its home is phoned until it's enabled"
    with test_tabs {
  play(() => {
    Scene { admin, ann, ids, .. } = handed_over()
    hold_home(admin, ids[1])
    wait(24h)
    hold_home(admin, ids[0])
    ann.send(Server.holds.say_ready(ids[0]))
    for (is_disabled, to_phone) in [(true, "Elm Court 2, Elm Court 1"), (false, "Elm Court 2")] {
      admin.send(Server.people.set_disabled(id_of(admin, "ann"), is_disabled))
      tab = admin.open_tab("/plan")
      expect tab.texts(css(".requests a")) == ["Elm Court 1"]
      expect tab.texts(css(".to-phone .door")).join(", ") == to_phone
    }
  })
}
