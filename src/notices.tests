import calls { Seen }
import test_tabs { css }
import server/scenarios { Checkpoint, checkpoint, kill, last_as_reply, set_peer, start, wait }
import ./account { signed_in }
import ./booking
import ./calendar { march }
import ./dates
import ./days { Scene, booked_day, listed_ids }
import ./handover { listed_twice }
import ./homes
import ./main { play }
import ./neighborhood {
  add_building, add_home, approve_latest, approved, confirm_day, home_of, registered, tick,
}
import ./people { id_of, invited }
import ./reports
import ./roles { Role }

with scenarios

// Returns the first line of each mail that someone has been sent.
pub fn mail_to(name: Str, since: Checkpoint) -> List<Text> {
  wait(20s)
  since.outgoing_calls("MAIL {name}@example.com")
    .map(it => Text(last_as_reply([it]).body.lines()[0]))
}

test "a resident is told that they're approved, booked and missed" {
  play(() => {
    Scene { admin, elm, .. } = booked_day()
    since = checkpoint()
    bo = approved(admin, "bo", elm, "7")
    expect mail_to("bo", since).last() == "Your home has been approved."

    tick(bo, [3])
    before_booking = checkpoint()
    confirm_day(admin, elm, 3)
    expect mail_to("bo", before_booking)
      == ["Your gas connection is booked for Wednesday, March 3."]
    expect mail_to("ann", before_booking).is_empty()

    wait(48h)
    admin.send(Server.reports.finish(march(3), elm, Seen.of(listed_ids(admin, elm))))
    expect mail_to("bo", since).last() == "Your home wasn't connected on Wednesday, March 3."
  })
}

test "a resident is told that their home was declined" {
  play(() => {
    Scene { admin, elm, .. } = booked_day()
    id = home_of(registered("bo", elm, "7")).id
    since = checkpoint()
    admin.send(Server.homes.remove(id, Seen.of(:pending)))
    expect mail_to("bo", since) == ["Your home has been taken off the list."]
  })
}

test "withdrawing a booked date is told to both sides, and any other to neither" {
  play(() => {
    ann = booked_day().ann
    wait(20s)
    since = checkpoint()
    tick(ann, [9, 3], is_ticked: false)
    expect mail_to("ann", since) == ["You're no longer booked for Wednesday, March 3."]
    expect mail_to("admin", since) == ["A home has withdrawn from Wednesday, March 3."]
  })
}

test "an approval that ends a booking is told to both sides" {
  play(() => {
    Scene { admin, ann, elm } = listed_twice()
    confirm_day(admin, elm, 8)
    tick(ann, [8], is_ticked: false)
    since = checkpoint()
    approve_latest(admin)
    expect mail_to("ann", since).sorted()
      == ["You're no longer booked for Monday, March 8.", "Your home has been approved."]
    expect mail_to("admin", since) == ["A home has withdrawn from Monday, March 8."]
  })
}

test "a resident who is handed a booked home is told of the booking" {
  play(() => {
    Scene { admin, elm, .. } = listed_twice()
    confirm_day(admin, elm, 8)
    since = checkpoint()
    approve_latest(admin)
    expect mail_to("ann", since).sorted()
      == ["Your gas connection is booked for Monday, March 8.", "Your home has been approved."]
  })
}

test "each booked household is either emailed or to be phoned" with test_tabs {
  play(() => {
    Scene { admin, elm, .. } = listed_twice()
    if each(true, false) { approve_latest(admin) }
    for is_disabled in each(List<Bool>(), [true], [true, false]) {
      admin.send(Server.people.set_disabled(id_of(admin, "ann"), is_disabled))
    }

    wait(20s)
    since = checkpoint()
    confirm_day(admin, elm, 8)
    to_phone = if mail_to("ann", since).is_empty() { "apartments 1 and 2" } else { "apartment 2" }
    expect admin.open_tab("/days/{march(8)}/{elm}")
      .has_text(css("main"), "please phone {to_phone}.")
  })
}

test "a resident is told when a correction puts their home back in line" {
  play(() => {
    Scene { admin, ann, elm } = booked_day()
    wait(48h)
    id = home_of(ann).id
    admin.send(Server.reports.set_connected(id, march(3), elm, true))
    missed = listed_ids(admin, elm).filter(it => it != id)
    admin.send(Server.reports.finish(march(3), elm, Seen.of(missed)))
    since = checkpoint()
    for _ in 0..2 {
      admin.send(Server.reports.set_connected(id, march(3), elm, false))
      expect mail_to("ann", since) == ["Your home wasn't connected on Wednesday, March 3."]
    }
  })
}

test "a coordinator who is now a resident isn't told of a withdrawal, and the admin is" {
  play(() => {
    (admin, (cy, cy_id)) = (signed_in("admin"), invited("cy", :coordinator))
    elm = add_building(admin)
    overdue = add_home(admin, elm, "1", days_waited: 20, ticks: [8])
    confirm_day(cy, elm, 8)
    admin.send(Server.people.set_role(cy_id, :resident))
    since = checkpoint()
    admin.send(Server.dates.set(overdue, march(8), false))
    expect mail_to("cy", since) == []
    expect mail_to("admin", since) == ["A home has withdrawn from Monday, March 8."]
  })
}

test "a withdrawal is told to whoever confirmed the day if they can act on it, or else to all who can" {
  play(() => {
    Scene { admin, ann, elm } = listed_twice()
    ((cy, cy_id), _) = (invited("cy", :coordinator), invited("di", :coordinator))
    confirm_day(cy, elm, 8)
    (role, is_disabled) = (each(Role.resident, :crew, :coordinator, :admin), each(false, true))
    admin.send(Server.people.set_role(cy_id, role))
    if is_disabled { admin.send(Server.people.set_disabled(cy_id, true)) }

    // Ed hasn't accepted, so the address may be a stranger's.
    admin.send(Server.people.invite("ed", "ed@example.com", :coordinator))
    wait(20s)
    since = checkpoint()
    if each(true, false) {
      approve_latest(admin)
      tick(ann, [8], is_ticked: false)
    } else {
      tick(ann, [8], is_ticked: false)
      approve_latest(admin)
    }

    can_act = cy.post_call(Server.booking.review(march(8), elm)).status() == 200
    told = ["admin", "cy", "di", "ed"].filter(name => not mail_to(name, since).is_empty())
    expect told.join(" ") == if can_act { "cy" } else { "admin di" }
  })
}

test "after a mail outage and a crash, only the latest news is sent" {
  play(() => {
    Scene { admin, elm, .. } = booked_day()
    wait(20s)
    set_peer("smtp", :down)
    canceling = Server.days.cancel(march(3), elm, Seen.of(listed_ids(admin, elm)))
    admin.send(canceling)
    confirm_day(admin, elm, 3)
    admin.send(canceling)
    wait(20s)
    kill()
    since = checkpoint()
    set_peer("smtp", :ok)
    start([])
    wait(15m)
    expect mail_to("ann", since) == ["Your gas connection on Wednesday, March 3 is canceled."]
  })
}

test "a day that's moved during a mail outage is told as canceled, as well as booked" {
  play(() => {
    Scene { admin, elm, .. } = booked_day()
    wait(20s)
    set_peer("smtp", :down)
    admin.send(Server.days.cancel(march(3), elm, Seen.of(listed_ids(admin, elm))))
    confirm_day(admin, elm, 9)
    wait(20s)
    since = checkpoint()
    set_peer("smtp", :ok)
    wait(15m)
    expect mail_to("ann", since).sorted() == [
      "Your gas connection is booked for Tuesday, March 9.",
      "Your gas connection on Wednesday, March 3 is canceled.",
    ]
  })
}
