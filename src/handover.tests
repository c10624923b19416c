import calls { Seen }
import test_tabs { css }
import unicode
import server/scenarios { checkpoint, kill, start, wait }
import ./account { signed_in }
import ./calendar { march }
import ./dates
import ./days
import ./homes { HomePage }
import ./inbox { letters_to, mail_to, on_hold }
import ./main { play }
import ./model { Household, Note }
import ./neighborhood {
  add_building, add_home, add_two_homes, approval, approve_latest, confirm_day, family_in,
  finish_day, hold_home, hold_on, home_of, race, registered, release_home, set_household, tick,
}
import ./reports
import ./roster
import ./scenes { Scene, listed_and_registered }

with scenarios

// The coordinator ticks or withdraws March 8 on the home that they listed for Ann.
fn phone_in(scene: Scene, is_ticked: Bool) {
  scene.admin.send(Server.dates.set(scene.ids[0], march(8), is_ticked))
}

test "a date that was withdrawn on either home isn't ticked again by the approval" {
  play(() => {
    scene = listed_and_registered()
    tick(scene.ann, [8])
    if each(true, false) { tick(scene.ann, [8], is_ticked: false) } else { phone_in(scene, false) }
    kill()
    start([])
    approve_latest(scene.admin)
    expect not home_of(scene.ann).dates.any(it => it.is_ticked)
    expect confirm_day(scene.admin, scene.elm, 8) fails e
      and e.message.starts_with("This day has too few homes")
  })
}

test "a date that was withdrawn on one home and then ticked on the other can be booked" {
  play(() => {
    scene = listed_and_registered()
    if each(true, false) {
      phone_in(scene, false)
      tick(scene.ann, [8])
    } else {
      tick(scene.ann, [8], is_ticked: false)
      phone_in(scene, true)
    }

    approve_latest(scene.admin)
    confirm_day(scene.admin, scene.elm, 8)
    expect home_of(scene.ann).status == :booked(march(8))
  })
}

test "a booking is handed over, unless its resident has withdrawn the date" {
  play(() => {
    Scene { admin, ann, elm, .. } = listed_and_registered()
    has_withdrawn = each(true, false)
    tick(ann, [8])
    confirm_day(admin, elm, 8)
    if has_withdrawn { tick(ann, [8], is_ticked: false) }
    approve_latest(admin)
    expect home_of(ann).status == if has_withdrawn { :waiting } else { :booked(march(8)) }
    expect admin.send(Server.days.list()).map(it => it.is_short) == [has_withdrawn]
  })
}

test "a withdrawal that races the approval is either refused or kept" {
  play(() => {
    Scene { admin, ann, elm, .. } = listed_and_registered()
    confirm_day(admin, elm, 8)
    approving = approval(admin, ann)
    withdrawing = Server.dates.set(home_of(ann).id, march(8), false)
    statuses = race([(admin, approving), (ann, withdrawing)])
    expect statuses == if home_of(ann).status is :waiting { [200, 200] } else { [200, 404] }
  })
}

test "a booking whose date has passed is left for the crew to report on" {
  play(() => {
    Scene { admin, ann, elm, .. } = listed_and_registered()
    confirm_day(admin, elm, 8)
    tick(ann, [8], is_ticked: false)
    wait(24h * 8)
    approve_latest(admin)
    expect home_of(ann).status == :booked(march(8))
  })
}

// Homes 1 and 2 are booked for March 8, and Ann has then registered apartment 1.
fn booked_and_registered() -> Scene {
  admin = signed_in("admin")
  elm = add_building(admin)
  ids = add_two_homes(admin, elm)
  confirm_day(admin, elm, 8)
  Scene { ann: registered("ann", elm, "1"), admin, elm, ids }
}

test "a booking whose date has passed isn't emailed when it's handed over" {
  play(() => {
    Scene { admin, ann, .. } = booked_and_registered()
    wait(24h * 8)
    since = checkpoint()
    approve_latest(admin)
    expect home_of(ann).status == :booked(march(8))
    expect mail_to("ann", since) == ["Your home has been approved."]
  })
}

test "undoing a connection doesn't book a home for a date that it has withdrawn" with test_tabs {
  play(() => {
    Scene { admin, ann, elm, ids } = booked_and_registered()
    tick(ann, [8], is_ticked: false)
    wait(24h * 7)
    admin.send(Server.reports.set_connected(ids[0], march(8), elm, true))
    approve_latest(admin)
    expect home_of(ann).status == :connected(march(8))
    expect admin.open_tab("/homes/{ids[0]}")
      .has_text(css("main"), "This home can't be removed until its day is finished")
    expect not ann.open_tab("/home").screen().lower_ascii().contains("remov")

    wait(20s)
    since = checkpoint()
    admin.send(Server.reports.set_connected(ids[0], march(8), elm, false))
    expect home_of(ann).status is :waiting and home_of(ann).misses.is_empty()
    expect letters_to("ann", since) == [
      "Your home wasn't connected on Monday, March 8. | You keep your place in line. Tick every date when someone can be home.",
    ]
  })
}

// ## Notes for the crew

fn home_1_with(note: Str) -> Household { Household { ..family_in("1"), note } }

fn with_notes(listed_note: Str, anns_note: Str) -> Scene {
  scene = listed_and_registered()
  set_household(scene.admin, scene.ids[0], home_1_with(listed_note))
  set_household(scene.ann, home_of(scene.ann).id, home_1_with(anns_note))
  scene
}

test "a handover keeps the listed note, and then the resident's" {
  play(() => {
    (anns_note, kept) = each(
      ("", "Deaf, text first"),
      ("Deaf, text first", "Deaf, text first"),
      ("Dog inside", "Deaf, text first / Dog inside"),
    )
    Scene { admin, ann, elm, .. } = with_notes("Deaf, text first", anns_note)
    approve_latest(admin)
    expect home_of(ann).household == home_1_with(kept)
    confirm_day(admin, elm, 8)
    expect admin.send(Server.days.work_list(march(8), elm)).visits[0].note == kept
  })
}

test "the coordinator is shown the listed note, and approves only the one that they saw"
    with test_tabs {
  play(() => {
    Scene { admin, ann, ids, .. } = with_notes("Deaf, text first", "")
    tab = admin.open_tab("/homes")
    expect tab.has_text(
      css(".applicants"),
      "The resident will be able to read its note for the crew",
    )
    expect tab.texts(css(".applicants q")) == ["Deaf, text first"]
    expect home_of(ann).household.note == ""

    approving = approval(admin, ann)
    set_household(admin, ids[0], home_1_with("Key under the mat"))
    expect admin.send(approving) fails e and e.code == "changed_elsewhere"
  })
}

const too_long = "The two notes come to over 300 characters. Shorten one, and then approve."

test "notes that would pass 300 characters hold up the approval until one is shortened" {
  play(() => {
    Scene { admin, ann, ids, .. } = with_notes("a".repeat(150), "é".repeat(148))
    before = (home_of(ann), admin.send(Server.homes.get(ids[0])))
    expect approve_latest(admin) fails e and e.message == too_long
    expect (home_of(ann), admin.send(Server.homes.get(ids[0]))) == before

    set_household(admin, home_of(ann).id, home_1_with("é".repeat(147)))
    approve_latest(admin)
    expect home_of(ann).household.note == "{"a".repeat(150)} / {"é".repeat(147)}"
  })
}

test "whatever was written for the crew is there once after a handover" (one: Note, other: Note) {
  set_time_limit(5m)
  play(() => {
    (listed_note, anns_note) = each((one, other), (one, one), (one, " "), (" ", other))
    Scene { admin, ann, .. } = with_notes(listed_note, anns_note)
    written = [listed_note, anns_note].filter(it => not unicode.trim(it).is_empty())
    is_repeated = written.size == 2 and unicode.trim(listed_note) == unicode.trim(anns_note)
    kept = written[..if is_repeated { 1 } else { written.size }].join(" / ")
    if kept.char_count() > 300 {
      expect approve_latest(admin) fails e and e.message == too_long
    } else {
      approve_latest(admin)
      expect unicode.trim(home_of(ann).household.note) == unicode.trim(kept)
    }
  })
}

// ## Holds and histories

test "a handover keeps a hold, and never gives back the days on hold" {
  play(() => {
    admin = signed_in("admin")
    elm = add_building(admin)
    listed_id = add_home(admin, elm, "1", days_waited: 5)
    hold_home(admin, listed_id, "Meter is missing")
    wait(24h)
    (ann, bo) = (registered("ann", elm, "1"), registered("bo", elm, "9"))
    HomePage { id, household, .. } = home_of(ann)
    expect home_of(ann) == HomePage { ..home_of(bo), id, household }
    bo.send(Server.homes.remove(home_of(bo).id, Seen.of(:pending)))

    if each(true, false) {
      wait(24h * 6)
      since = checkpoint()
      approve_latest(admin)
      expect hold_on(home_of(ann)).remark == "Meter is missing"
      expect letters_to("ann", since)
        .has("Your home was put on hold. | Remark: Meter is missing | {on_hold}")
    } else {
      wait(24h * 8)
      release_home(admin, listed_id)
      approve_latest(admin)
      expect home_of(ann).status is :waiting
    }

    expect home_of(ann).days_waited == 5
  })
}

test "a home that was never held takes the longer wait in a handover" {
  play(() => {
    admin = signed_in("admin")
    elm = add_building(admin)
    ann = registered("ann", elm, "1")
    wait(48h)
    _ = admin.send(Server.roster.add(family_in("1"), elm, none))
    approve_latest(admin)
    expect home_of(ann).days_waited == 2
  })
}

test "the coordinator is shown the hold and the history, and approves only what they saw"
    with test_tabs {
  play(() => {
    Scene { admin, ann, elm, .. } = listed_and_registered()
    confirm_day(admin, elm, 8)
    wait(24h * 7)
    approving = approval(admin, ann)
    finish_day(admin, elm, 8, :not_ready, "No stove yet")
    expect admin.send(approving) fails e and e.code == "changed_elsewhere"
    expect home_of(ann).misses.is_empty()

    tab = admin.open_tab("/homes")
    expect tab.is_visible(
      "It stays on hold, and the resident will read why. Not ready: No stove yet"
    )
    expect tab.is_visible("The resident will read its missed visits:")
    expect tab.texts(css(".misses li")) == ["Monday, Mar 8 · Not ready: No stove yet"]
    tab.click("Approve Elm Court 1")
    expect ann.open_tab("/home").texts(css(".why, .misses li"))
      == ["Not ready: No stove yet", "Monday, Mar 8 · Not ready: No stove yet"]
  })
}
