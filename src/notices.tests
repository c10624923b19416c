import calls { Seen }
import test_tabs { css }
import server/scenarios { checkpoint, kill, set_peer, start, wait }
import ./account { signed_in }
import ./booking
import ./calendar { march }
import ./dates
import ./homes
import ./inbox { in_line, letters_to, mail_to, on_hold }
import ./main { play }
import ./neighborhood {
  add_building, add_home, approve_latest, approved, cancel_day, cancellation, confirm_day,
  finish_day, hold_home, home_of, move_day, registered, release_home, tick,
}
import ./people { id_of, invited }
import ./reports { Explanation }
import ./roles { Role }
import ./scenes { Scene, booked_for_march_3, booked_for_march_8, listed_and_registered }

with scenarios

test "a resident is told that they're approved, booked and missed" {
  play(() => {
    Scene { admin, elm, .. } = booked_for_march_3()
    since = checkpoint()
    bo = approved(admin, "bo", elm, "7")
    expect mail_to("bo", since).last() == "Your home has been approved."

    tick(bo, [3])
    before_booking = checkpoint()
    confirm_day(admin, elm, 3)
    expect mail_to("bo", before_booking)
      == ["Your gas connection is booked for Wednesday, March 3."]
    expect mail_to("ann", before_booking).is_empty()

    wait(48h)
    finish_day(admin, elm, 3)
    expect mail_to("bo", since).last() == "Your home wasn't connected on Wednesday, March 3."
  })
}

test "a resident is told that their home was declined" {
  play(() => {
    Scene { admin, elm, .. } = booked_for_march_3()
    id = home_of(registered("bo", elm, "7")).id
    since = checkpoint()
    admin.send(Server.homes.remove(id, Seen.of(:pending)))
    expect mail_to("bo", since) == ["Your home has been taken off the list."]
  })
}

test "withdrawing a booked date is told to both sides, and any other to neither" {
  play(() => {
    ann = booked_for_march_3().ann
    wait(20s)
    since = checkpoint()
    tick(ann, [9, 3], is_ticked: false)
    expect mail_to("ann", since) == ["You're no longer booked for Wednesday, March 3."]
    expect mail_to("admin", since) == ["A home has withdrawn from Wednesday, March 3."]
  })
}

test "an approval that ends a booking is told to both sides" {
  play(() => {
    Scene { admin, ann, elm, .. } = listed_and_registered()
    confirm_day(admin, elm, 8)
    tick(ann, [8], is_ticked: false)
    since = checkpoint()
    approve_latest(admin)
    expect mail_to("ann", since).sorted()
      == ["You're no longer booked for Monday, March 8.", "Your home has been approved."]
    expect mail_to("admin", since) == ["A home has withdrawn from Monday, March 8."]
  })
}

test "a resident who is handed a booked home is told of the booking" {
  play(() => {
    Scene { admin, elm, .. } = listed_and_registered()
    confirm_day(admin, elm, 8)
    since = checkpoint()
    approve_latest(admin)
    expect mail_to("ann", since).sorted()
      == ["Your gas connection is booked for Monday, March 8.", "Your home has been approved."]
  })
}

test "each booked household is either emailed or to be phoned" with test_tabs {
  play(() => {
    Scene { admin, elm, .. } = listed_and_registered()
    if each(true, false) { approve_latest(admin) }
    for is_disabled in each(List<Bool>(), [true], [true, false]) {
      admin.send(Server.people.set_disabled(id_of(admin, "ann"), is_disabled))
    }

    wait(20s)
    since = checkpoint()
    confirm_day(admin, elm, 8)
    to_phone = if mail_to("ann", since).is_empty() { "apartments 1 and 2" } else { "apartment 2" }
    expect admin.open_tab("/days/{march(8)}/{elm}")
      .has_text(css("main"), "please phone {to_phone}.")
  })
}

test "a resident is told when a correction puts their home back in line" {
  play(() => {
    Scene { admin, ann, elm, .. } = booked_for_march_3()
    wait(48h)
    id = home_of(ann).id
    admin.send(Server.reports.set_connected(id, march(3), elm, true))
    finish_day(admin, elm, 3)
    since = checkpoint()
    for _ in 0..2 {
      admin.send(Server.reports.undo_mark(id, march(3), elm, Explanation { reason: :out_of_time }))
      expect mail_to("ann", since) == ["Your home wasn't connected on Wednesday, March 3."]
    }
  })
}

test "a coordinator who is now a resident isn't told of a withdrawal, and the admin is" {
  play(() => {
    (admin, (cy, cy_id)) = (signed_in("admin"), invited("cy", :coordinator))
    elm = add_building(admin)
    overdue = add_home(admin, elm, "1", days_waited: 20, ticks: [8])
    confirm_day(cy, elm, 8)
    admin.send(Server.people.set_role(cy_id, :resident))
    since = checkpoint()
    admin.send(Server.dates.set(overdue, march(8), false))
    expect mail_to("cy", since) == []
    expect mail_to("admin", since) == ["A home has withdrawn from Monday, March 8."]
  })
}

test "a withdrawal is told to whoever confirmed the day if they can act on it, or else to all who can" {
  play(() => {
    Scene { admin, ann, elm, .. } = listed_and_registered()
    ((cy, cy_id), _) = (invited("cy", :coordinator), invited("di", :coordinator))
    confirm_day(cy, elm, 8)
    (role, is_disabled) = (each(Role.resident, :crew, :coordinator, :admin), each(false, true))
    admin.send(Server.people.set_role(cy_id, role))
    if is_disabled { admin.send(Server.people.set_disabled(cy_id, true)) }

    // Ed hasn't accepted, so the address may be a stranger's.
    admin.send(Server.people.invite("ed", "ed@example.com", :coordinator))
    wait(20s)
    since = checkpoint()
    if each(true, false) {
      approve_latest(admin)
      tick(ann, [8], is_ticked: false)
    } else {
      tick(ann, [8], is_ticked: false)
      approve_latest(admin)
    }

    can_act = cy.post_call(Server.booking.review(march(8), elm)).status() == 200
    told = ["admin", "cy", "di", "ed"].filter(name => not mail_to(name, since).is_empty())
    expect told.join(" ") == if can_act { "cy" } else { "admin di" }
  })
}

test "after a mail outage and a crash, only the latest news is sent" {
  play(() => {
    Scene { admin, elm, .. } = booked_for_march_3()
    wait(20s)
    set_peer("smtp", :down)
    canceling = cancellation(admin, elm, 3)
    admin.send(canceling)
    confirm_day(admin, elm, 3)
    admin.send(canceling)
    wait(20s)
    kill()
    since = checkpoint()
    set_peer("smtp", :ok)
    start([])
    wait(15m)
    expect mail_to("ann", since) == ["Your gas connection on Wednesday, March 3 is canceled."]
  })
}

test "a cancellation and a booking for another date are both told after an outage" {
  play(() => {
    Scene { admin, elm, .. } = booked_for_march_3()
    wait(20s)
    set_peer("smtp", :down)
    cancel_day(admin, elm, 3)
    confirm_day(admin, elm, 9)
    wait(20s)
    since = checkpoint()
    set_peer("smtp", :ok)
    wait(15m)
    expect mail_to("ann", since).sorted() == [
      "Your gas connection is booked for Tuesday, March 9.",
      "Your gas connection on Wednesday, March 3 is canceled.",
    ]
  })
}

// ## Holds

const released = "Your home was released from its hold. | It rejoined the line with its ticks, and with the wait that it had when it was held."

test "a resident is told of a hold and of its release, or after an outage of the latest" {
  play(() => {
    admin = signed_in("admin")
    id = home_of(approved(admin, "ann", add_building(admin), "1")).id
    wait(20s)
    has_outage = each(false, true)
    if has_outage { set_peer("smtp", :down) }
    var since = checkpoint()
    hold_home(admin, id)
    wait(20s)
    if not has_outage {
      expect letters_to("ann", since)
        == ["Your home was put on hold. | Remark: Meter is missing | {on_hold}"]
    }

    since = checkpoint()
    release_home(admin, id)
    if has_outage {
      wait(20s)
      since = checkpoint()
      set_peer("smtp", :ok)
      wait(15m)
    }

    expect letters_to("ann", since) == ["{released} | {in_line}"]
  })
}

test "a coordinator who holds or releases a home is reminded to phone if it gets no email"
    with test_tabs {
  play(() => {
    admin = signed_in("admin")
    elm = add_building(admin)
    id = add_home(admin, elm, "1")
    (has_account, is_disabled) = each((false, false), (true, false), (true, true))
    if has_account { _ = approved(admin, "ann", elm, "1") }
    if is_disabled {
      admin.send(Server.people.set_disabled(id_of(admin, "ann"), true))
    }

    is_unreached = is_disabled or not has_account
    tab = admin.open_tab("/homes/{id}")
    tab.click("Put on hold")
    expect tab.has_text(css("dialog"), "please phone apartment 1.") == is_unreached
    tab.type("Remark", "Meter is missing")
    tab.click("Hold")
    tab.click("Release apartment 1")
    expect tab.has_text(css("dialog"), "It rejoins the line")
    expect tab.has_text(css("dialog"), "please phone apartment 1.") == is_unreached
  })
}

test "after an outage, no mail says that a released home is still on hold" {
  play(() => {
    Scene { admin, ann, elm, .. } = booked_for_march_3()
    wait(48h)
    set_peer("smtp", :down)
    finish_day(admin, elm, 3, :not_ready, "No stove yet")
    wait(20s)
    release_home(admin, home_of(ann).id)
    wait(20s)
    since = checkpoint()
    set_peer("smtp", :ok)
    wait(15m)
    expect letters_to("ann", since).sorted() == [
      "{released} | {in_line}",
      "Your home wasn't connected on Wednesday, March 3. | Reason: Not ready | Remark: No stove yet | {in_line}",
    ]
  })
}

test "a move, a withdrawal and a hold in one outage are each told once" {
  play(() => {
    Scene { admin, ann, elm, ids } = booked_for_march_8()
    set_peer("smtp", :down)
    move_day(admin, elm, 8, 10)
    tick(ann, [10], is_ticked: false)
    hold_home(admin, ids[0], "Meter is missing")
    wait(20s)
    since = checkpoint()
    set_peer("smtp", :ok)
    wait(15m)
    expect letters_to("ann", since).sorted() == [
      "You're no longer booked for Monday, March 8. | That day was moved. Your home's page shows where it stands now.",
      "You're no longer booked for Wednesday, March 10. | You keep your place in line. Tick every date when someone can be home.",
      "Your home was put on hold. | Remark: Meter is missing | {on_hold}",
    ]
  })
}
