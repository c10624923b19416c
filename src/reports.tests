import test_tabs { css }
import server/scenarios { TestClient, checkpoint, kill, start, wait, write_file }
import ./account { signed_in }
import ./calendar { march }
import ./days
import ./homes
import ./inbox { in_line, letters_to, on_hold }
import ./main { play }
import ./neighborhood {
  add_building, add_home, add_two_homes, approved, cancel_day, confirm_day, correction, finish_day,
  hold_home, hold_on, home_of, listed_ids, page_of, race, release_home, tick,
}
import ./people { invited }
import ./ranking
import ./roster
import ./holds
import ./scenes { Scene, booked_for_march_3, booked_for_march_8 }

with scenarios

test "the crew connects one home, and the other goes back in line when they finish" with test_tabs {
  play(() => {
    Scene { admin, ann, elm, .. } = booked_for_march_3()
    (crew, _) = invited("cy", :crew)
    wait(48h)
    tab = crew.open_tab("/days/{march(3)}/{elm}")
    for apartment in ["2", "10", "10"] { tab.click("Apartment {apartment} is connected") }
    expect tab.is_visible("1 of 2 connected") and not tab.is_visible(css(".alert"))
    tab.click("Finish the day")
    expect tab.count(css("dialog select")) == 1
    tab.type("Reason for apartment 10", "Out of time")
    tab.click("Finish")
    expect tab.is_visible("No days are confirmed at the moment.")
    expect listed_ids(crew, elm, 3) fails e and e.kind is :forbidden

    expect ann.open_tab("/home").texts(css(".standing dd")) == ["1 of 2", "2 days", "1"]
    office = admin.open_tab("/days")
    expect office.is_visible("Finished") and office.is_visible("1 of 2 connected")
    office.click("Plan")
    expect office.texts(css(".stats dt + dd")) == ["2", "0", "0", "0", "1"]
    office.click("Buildings")
    expect office.texts(css(".status")) == ["1 connected", "0 booked", "2 waiting"]
  })
}

test "a coordinator corrects a finished day, in either direction" with test_tabs {
  play(() => {
    Scene { admin, ann, elm, .. } = booked_for_march_3()
    wait(48h)
    finish_day(admin, elm, 3)
    tab = admin.open_tab("/days/{march(3)}/{elm}")
    tab.click("Apartment 10 is connected")
    tab.click("Mark as connected")
    expect ann.open_tab("/home").is_visible("Connected on Wednesday, Mar 3")
    expect tick(ann, [10]) fails e and e.message == "This home is already connected."
    tab.click("Apartment 10 is connected")
    tab.click("Cancel")
    expect tab.is_checked("Apartment 10 is connected") and home_of(ann).status is :connected(_)

    tab.click("Apartment 10 is connected")
    expect tab.is_visible("The resident can read your remark.")
    tab.type("Reason for apartment 10", "Nobody home")
    tab.click("Undo the mark")
    expect home_of(ann).status is :waiting and not tab.is_checked("Apartment 10 is connected")
    expect tab.texts(css(".misses li"))
      == ["Wednesday, Mar 3 · Out of time", "Wednesday, Mar 3 · Nobody home"]
  })
}

test "correcting a finished day leaves alone a home that has been booked again" {
  play(() => {
    Scene { admin, ann, elm, .. } = booked_for_march_3()
    wait(48h)
    finish_day(admin, elm, 3)
    confirm_day(admin, elm, 9)
    correcting = Server.reports.set_connected(home_of(ann).id, march(3), elm, each(true, false))
    expect admin.send(correcting) fails e and e.message == "That home is no longer on this list."
    expect admin.send(correction(admin, home_of(ann).id, elm, 3)) fails e
      and e.message == "That home is no longer on this list."
    expect undo(admin, home_of(ann).id, elm, 3, :out_of_time) fails e
      and e.message == "That home is no longer on this list."
    expect home_of(ann).status == :booked(march(9))
  })
}

test "a home isn't connected early, by its resident, or after it has withdrawn" {
  play(() => {
    Scene { admin, ann, elm, .. } = booked_for_march_3()
    connecting = Server.reports.set_connected(home_of(ann).id, march(3), elm, true)
    finishing = neighborhood.finishing(admin, elm, 3)
    expect admin.send(connecting) fails e and e.message == "That day hasn't come yet."
    expect admin.send(finishing) fails e and e.message == "That day hasn't come yet."

    wait(48h)
    expect ann.send(connecting) fails e and e.kind is :forbidden
    tick(ann, [3], is_ticked: false)
    expect admin.send(connecting) fails e and e.message == "That home is no longer on this list."
    expect admin.send(finishing) fails e and e.code == "changed_elsewhere"
  })
}

test "a day on which a home was connected can't be canceled" {
  play(() => {
    Scene { admin, ann, elm, .. } = booked_for_march_3()
    wait(48h)
    admin.send(Server.reports.set_connected(home_of(ann).id, march(3), elm, true))
    expect cancel_day(admin, elm, 3) fails e
      and e.message == "The crew has already reported on that day."
  })
}

test "a connected home can't be removed until its day is finished" with test_tabs {
  play(() => {
    Scene { admin, ann, elm, .. } = booked_for_march_3()
    wait(48h)
    id = home_of(ann).id
    admin.send(Server.reports.set_connected(id, march(3), elm, true))
    removing = Server.homes.remove(id, Seen.of(:connected(march(3))))
    reason = "This home can't be removed until its day is finished, or the record of the crew's trip could be lost."
    expect admin.send(removing) fails e and e.message == reason
    expect cancel_day(admin, elm, 3) fails e
      and e.message == "The crew has already reported on that day."
    tab = admin.open_tab("/homes/{id}")
    expect tab.is_visible(reason) and not tab.is_visible("Remove this home")

    finish_day(admin, elm, 3)
    expect ann.send(removing) fails e
      and e.message == "Only a coordinator can remove a connected home."
    tab.reload()
    tab.click("Remove this home")
    tab.click("Remove")
    expect ann.send(Server.homes.mine()) is none
    expect admin.send(Server.days.list()).map(it => it.phase) == [:finished]
  })
}

test "a past day waits for its report, and its homes can't withdraw meanwhile" with test_tabs {
  play(() => {
    Scene { admin, ann, .. } = booked_for_march_3()
    wait(72h)
    expect admin.open_tab("/plan").texts(css(".confirmed .badge")) == ["Not finished"]
    expect ann.open_tab("/home").is_visible("The crew hasn't yet reported how that day went.")
    expect tick(ann, [3], is_ticked: false) fails e and e.message == "That date has passed."
    tick(ann, [10])
    expect home_of(ann).status == :booked(march(3))
  })
}

// ## Reasons

fn stages(admin: TestClient) -> Text {
  admin.send(Server.roster.list()).map(it => it.stage.name).join(" ")
}

// Ann, Bo and Di are in apartments 1, 2 and 3. Each has ticked March 8 and 15, and it's the 8th,
// for which they're booked.
fn three_booked() -> Scene {
  admin = signed_in("admin")
  elm = add_building(admin)
  ids = ["1", "2", "3"].map(it => add_home(admin, elm, it, days_waited: 5, ticks: [8, 15]))
  ann = approved(admin, "ann", elm, "1")
  _ = (approved(admin, "bo", elm, "2"), approved(admin, "di", elm, "3"))
  confirm_day(admin, elm, 8)
  wait(24h * 7)
  Scene { admin, ann, elm, ids }
}

test "a day isn't finished until each miss is properly explained" {
  play(() => {
    Scene { admin, elm, ids, .. } = three_booked()
    (last, refusal) = each<(Explanation?, Str)>(
      (none, "Say why apartment 3 wasn't connected."),
      (Explanation { remark: "No stove yet" }, "Say why apartment 3 wasn't connected."),
      (
        Explanation { reason: :not_ready, remark: " \u{a0}" },
        "Add a remark that says what apartment 3 has to do.",
      ),
      (
        Explanation { reason: :out_of_time, remark: "é".repeat(201) },
        "Keep the remark for apartment 3 to 200 characters.",
      ),
    )
    var explanations = Map.of(ids[..2], id => (id, Explanation { reason: :nobody_home }))
    if last is some(given) { explanations[ids[2]] = given }

    (before, since) = (ids.map(id => page_of(admin, id)), checkpoint())
    expect admin.send(Server.reports.finish(march(8), elm, Seen.of(ids), explanations)) fails e
      and e.message == refusal
    expect ids.map(id => page_of(admin, id)) == before and letters_to("ann", since).is_empty()
    finish_day(admin, elm, 8, :not_ready, "é".repeat(200))
    expect stages(admin) == "held held held"
  })
}

test "each reason acts on its own home, and is mailed to just its resident" with test_tabs {
  play(() => {
    Scene { admin, elm, .. } = three_booked()
    tab = invited("cy", :crew).0.open_tab("/days/{march(8)}/{elm}")
    since = checkpoint()
    tab.click("Finish the day")
    expect tab.is_visible("The resident can read your remark.")
    for (apartment, reason) in [("1", "Out of time"), ("2", "Nobody home"), ("3", "Not ready")] {
      tab.type("Reason for apartment {apartment}", reason)
    }

    tab.type("Remark for apartment 3", "No stove yet")
    tab.click("Finish")
    expect stages(admin) == "overdue overdue held"
    missed = "Your home wasn't connected on Monday, March 8."
    expect letters_to("ann", since) == ["{missed} | Reason: Out of time | {in_line}"]
    expect letters_to("bo", since) == ["{missed} | Reason: Nobody home | {in_line}"]
    expect letters_to("di", since)
      == ["{missed} | Reason: Not ready | Remark: No stove yet | {on_hold}"]
    expect signed_in("di").open_tab("/home").texts(css(".why")) == ["Not ready: No stove yet"]
    expect admin.send(Server.ranking.plan("", 8)).ranked.map(it => (it.date, it.homes))
      == [(march(15), 2)]

    confirm_day(admin, elm, 15)
    tab.visit("/days/{march(15)}/{elm}")
    expect tab.texts(css("td strong, .misses li"))
      == ["1", "Monday, Mar 8 · Out of time", "2", "Monday, Mar 8 · Nobody home"]
    expect signed_in("di").open_tab("/home").texts(css(".misses li"))
      == ["Monday, Mar 8 · Not ready: No stove yet"]
  })
}

test "a home is held when nobody is home for the second time since its last release"
    with test_tabs {
  play(() => {
    admin = signed_in("admin")
    elm = add_building(admin)
    id = add_home(admin, elm, "1", days_waited: 20, ticks: [8, 10, 12, 15])
    for (day, days_away, reason, stage) in [
      (8, 7, Reason.nobody_home, "overdue"),
      (10, 2, :out_of_time, "overdue"),
      (12, 2, :nobody_home, "held"),
    ] {
      confirm_day(admin, elm, day)
      wait(24h * days_away)
      finish_day(admin, elm, day, reason)
      expect stages(admin) == stage
    }

    expect admin.send(Server.ranking.plan("", 8)).ranked.is_empty()
    expect confirm_day(admin, elm, 15) fails e
      and e.message == "No waiting home has ticked this date."
    release_home(admin, id)
    confirm_day(admin, elm, 15)
    wait(72h)
    finish_day(admin, elm, 15, :nobody_home)
    expect page_of(admin, id).status is :waiting
    expect admin.open_tab("/homes/{id}").texts(css(".misses li")) == [
      "Monday, Mar 8 · Nobody home", "Wednesday, Mar 10 · Out of time",
      "Friday, Mar 12 · Nobody home", "Monday, Mar 15 · Nobody home",
    ]
  })
}

test "a hold begins on the date that the crew finishes the day" {
  play(() => {
    Scene { admin, ann, elm, .. } = booked_for_march_3()
    wait(24h * 4)
    finish_day(admin, elm, 3, :not_ready, "No stove yet")
    wait(24h)
    expect hold_on(home_of(ann)).since == march(5) and home_of(ann).days_waited == 4
  })
}

test "an absence counts once, even if the server crashes and the crew finishes again" {
  set_time_limit(5m)
  play(() => {
    Scene { admin, ann, elm, .. } = booked_for_march_3()
    wait(48h)
    same_call = admin.with_header("idempotency-key", "k1")
    finishing = neighborhood.finishing(admin, elm, 3, :nobody_home)
    _ = simulate(() => same_call.post_call(finishing))
    same_call.send(finishing)
    expect admin.send(finishing) fails e and e.message == "That day has already been finished."
    kill()
    start([])
    expect home_of(ann).status is :waiting and home_of(ann).misses.size == 1
  })
}

// ## Corrections

fn undo(
  admin: TestClient,
  home_id: Str,
  building_id: Str,
  day: Int,
  reason: Reason?,
  remark: Str = "",
) {
  why = Explanation { reason, remark }
  admin.send(Server.reports.undo_mark(home_id, march(day), building_id, why))
}

test "a mark takes back a miss and its hold, and undoing it needs a reason" {
  play(() => {
    admin = signed_in("admin")
    elm = add_building(admin)
    ids = ["1", "2"].map(it => add_home(admin, elm, it, days_waited: 5, ticks: [8]))
    confirm_day(admin, elm, 8)
    wait(24h * 7)
    admin.send(Server.reports.set_connected(ids[1], march(8), elm, true))
    finish_day(admin, elm, 8, :not_ready, "No stove yet")
    wait(48h)
    admin.send(correction(admin, ids[0], elm, 8))
    expect page_of(admin, ids[0]).status == :connected(march(8))
      and page_of(admin, ids[0]).misses.is_empty()

    expect undo(admin, ids[0], elm, 8, none) fails e
      and e.message == "Say why apartment 1 wasn't connected."
    expect undo(admin, ids[0], elm, 8, :not_ready) fails e and e.message.starts_with("Add a remark")
    undo(admin, ids[0], elm, 8, :out_of_time)
    page = page_of(admin, ids[0])
    expect page.status is :waiting and page.days_waited == 12
    expect page.misses == [Miss { date: march(8), reason: :out_of_time, remark: "" }]

    undo(admin, ids[1], elm, 8, :not_ready, "It leaks")
    expect hold_on(page_of(admin, ids[1])).since == march(10)
      and page_of(admin, ids[1]).days_waited == 14
  })
}

test "a mark is only undone with a reason once its day is finished, and by a coordinator" {
  play(() => {
    Scene { admin, ann, elm, .. } = booked_for_march_3()
    (id, (crew, _)) = (home_of(ann).id, invited("cy", :crew))
    wait(48h)
    crew.send(Server.reports.set_connected(id, march(3), elm, true))
    expect undo(admin, id, elm, 3, :out_of_time) fails e and e.message == "That day isn't finished."
    finish_day(crew, elm, 3)
    expect undo(crew, id, elm, 3, :out_of_time) fails e
      and e.message == "That day is finished. Ask the coordinator to correct it."
    expect undo(ann, id, elm, 3, :out_of_time) fails e and e.kind is :forbidden
    expect home_of(ann).status == :connected(march(3))
  })
}

test "a second undoing changes nothing, and is refused if it gives another reason" {
  play(() => {
    Scene { admin, ann, elm, .. } = booked_for_march_3()
    wait(48h)
    finish_day(admin, elm, 3, :nobody_home)
    id = home_of(ann).id
    if each(false, true) { hold_home(admin, id) }
    before = home_of(ann)
    undo(admin, id, elm, 3, :nobody_home)
    expect undo(admin, id, elm, 3, :out_of_time) fails e
      and e.message == "That home is no longer marked as connected."
    expect home_of(ann) == before
  })
}

test "a correction takes only its own miss off the count of absences" {
  play(() => {
    admin = signed_in("admin")
    elm = add_building(admin)
    id = add_home(admin, elm, "1", days_waited: 20, ticks: [3, 5])
    for (day, reason) in [(3, each(Reason.out_of_time, :nobody_home)), (5, :nobody_home)] {
      confirm_day(admin, elm, day)
      wait(48h)
      finish_day(admin, elm, day, reason)
    }

    before = page_of(admin, id)
    corrected = before.misses[each(0, 1)]
    admin.send(correction(admin, id, elm, corrected.date.day))
    expect page_of(admin, id).misses == before.misses.filter(it => it != corrected)
    undo(admin, id, elm, corrected.date.day, corrected.reason)
    expect page_of(admin, id) == before
  })
}

// On March 8 the crew has marked home 2 with one tap, and found nobody at home 1.
data Finished { admin: TestClient, elm: Text, id: Text }

fn finished_without_home_1() -> Finished {
  admin = signed_in("admin")
  elm = add_building(admin)
  ids = add_two_homes(admin, elm)
  confirm_day(admin, elm, 8)
  (crew, _) = invited("cy", :crew)
  wait(24h * 7)
  on_site = crew.open_tab("/days/{march(8)}/{elm}")
  on_site.click("Apartment 2 is connected")
  expect page_of(admin, ids[1]).status == :connected(march(8))
  finish_day(crew, elm, 8, :nobody_home)
  Finished { id: ids[0], admin, elm }
}

const leak = "Gas leak behind the stove"

test "a tap on a finished day shows the miss and the hold that would go, and asks" with test_tabs {
  play(() => {
    Finished { admin, elm, id } = finished_without_home_1()
    hold_home(admin, id, leak)
    (tab, before) = (admin.open_tab("/days/{march(8)}/{elm}"), page_of(admin, id))
    tab.click("Apartment 1 is connected")
    expect page_of(admin, id).status == before.status
    expect tab.has_text(css("dialog"), "Monday, Mar 8 · Nobody home")
    expect tab.has_text(css("dialog"), leak)
    tab.click("Cancel")
    expect not tab.is_checked("Apartment 1 is connected") and page_of(admin, id) == before

    tab.click("Apartment 1 is connected")
    tab.click("Mark as connected")
    expect tab.is_checked("Apartment 1 is connected") and not tab.is_visible(css("dialog"))
    expect page_of(admin, id).status == :connected(march(8))
      and page_of(admin, id).misses.is_empty()
  })
}

test "agreeing to a mark doesn't end a hold that began after the question" with test_tabs {
  play(() => {
    Finished { admin, elm, id } = finished_without_home_1()
    tab = admin.open_tab("/days/{march(8)}/{elm}")
    tab.click("Apartment 1 is connected")
    expect tab.has_text(css("dialog"), "Nobody home") and not tab.has_text(css("dialog"), "hold")
    hold_home(invited("di", :coordinator).0, id, leak)
    wait(each(0s, 1m))
    tab.click("Mark as connected")
    expect tab.has_text(css("body"), "That home's miss or hold has changed.")
    expect hold_on(page_of(admin, id)).remark == leak and page_of(admin, id).misses.size == 1
    expect not tab.is_checked("Apartment 1 is connected")

    tab.click("Apartment 1 is connected")
    expect tab.has_text(css("dialog"), leak)
    tab.click("Mark as connected")
    expect page_of(admin, id).status == :connected(march(8))
  })
}

test "agreeing to a mark is refused after any change to the miss or the hold" with test_tabs {
  play(() => {
    Finished { admin, elm, id } = finished_without_home_1()
    hold_home(admin, id, leak)
    agreeing = correction(admin, id, elm, 8)
    match each(0, 1, 2) {
      0 => release_home(admin, id)
      1 => {
        release_home(admin, id)
        hold_home(admin, id, "Meter is missing")
      }
      else => {
        admin.send(agreeing)
        undo(admin, id, elm, 8, :out_of_time)
        hold_home(admin, id, leak)
      }
    }

    before = page_of(admin, id)
    expect admin.send(agreeing) fails e and e.code == "changed_elsewhere"
    expect page_of(admin, id) == before
  })
}

test "agreeing to a mark is refused if the resident has just said that they're ready"
    with test_tabs {
  play(() => {
    Scene { admin, ann, elm, ids } = booked_for_march_8()
    wait(24h * 7)
    finish_day(admin, elm, 8, :not_ready, "Clear the kitchen")
    tab = admin.open_tab("/days/{march(8)}/{elm}")
    tab.click("Apartment 1 is connected")
    ann.open_tab("/home").click("We're ready")
    wait(each(0s, 1m))
    before = home_of(ann)
    tab.click("Mark as connected")
    expect tab.has_text(css("body"), "That home's miss or hold has changed.")
    expect home_of(ann) == before and before.misses.size == 1
    expect admin.send(Server.holds.requests("")).map(it => it.id) == ids[..1]

    tab.click("Apartment 1 is connected")
    tab.click("Mark as connected")
    expect home_of(ann).status == :connected(march(8))
    expect admin.send(Server.holds.requests("")).is_empty()
  })
}

test "a tap that undoes a mark is asked for its reason if the day has since been finished" {
  play(() => {
    Scene { admin, ann, elm, ids } = booked_for_march_8()
    wait(24h * 7)
    if each(true, false) {
      admin.send(Server.reports.set_connected(ids[0], march(8), elm, true))
    }

    finish_day(admin, elm, 8)
    (tap, before) = (Server.reports.set_connected(ids[0], march(8), elm, false), home_of(ann))
    expect admin.send(tap) fails e and e.message == "Say why apartment 1 wasn't connected."
    expect home_of(ann) == before
  })
}

test "a tap on a list that has since been finished takes back no miss, and ends no hold" {
  play(() => {
    Scene { admin, ann, elm, .. } = booked_for_march_3()
    wait(48h)
    tap = Server.reports.set_connected(home_of(ann).id, march(3), elm, true)
    finish_day(admin, elm, 3, each(Reason.out_of_time, :not_ready), "No stove yet")
    before = home_of(ann)
    expect admin.send(tap) fails e and e.message.starts_with("That day has been finished without")
    agreeing = correction(admin, before.id, elm, 3)
    for caller in [copy ann, invited("cy", :crew).0] {
      expect caller.send(agreeing) fails e and e.kind is :forbidden
    }

    expect home_of(ann) == before
    admin.send(agreeing)
    expect admin.send(tap) succeeds
  })
}

test "of a hold and a mark at once, just one succeeds" with test_tabs {
  play(() => {
    Finished { admin, elm, id } = finished_without_home_1()
    statuses = race([(admin, correction(admin, id, elm, 8)), (admin, Server.holds.hold(id, leak))])
    is_held = page_of(admin, id).status is :held(_)
    expect statuses.map(it => it == 200) == [not is_held, is_held]
  })
}

// ## Misses from before reasons were kept

// The last release without reasons saved this as data/state.1, in a scene that listed one overdue
// home with March 3, 5 and 9 ticked, and missed it on the first two. Only the zeros at its end were
// cut off.
const old_journal: [u8] = embed "missed_twice.journal"

fn restart_on_old_misses() {
  wait(24h * 4 + 1h)
  kill()
  write_file("data/state.1", old_journal)
  start([])
}

test "misses from before reasons were kept don't count" {
  play(() => {
    restart_on_old_misses()
    admin = signed_in("admin")
    elm = admin.send(Server.homes.building_choices())[0].id
    id = admin.send(Server.roster.list())[0].id
    expect admin.send(Server.days.list()).map(it => (it.phase, it.homes, it.connected))
      == [(:finished, 1, 0), (:finished, 1, 0)]
    expect page_of(admin, id).status is :waiting and page_of(admin, id).misses.is_empty()

    confirm_day(admin, elm, 9)
    wait(24h * 4)
    finish_day(admin, elm, 9, :nobody_home)
    expect page_of(admin, id).status is :waiting and page_of(admin, id).misses.size == 1
  })
}

test "a tap asks about a miss that has no reason too" with test_tabs {
  play(() => {
    restart_on_old_misses()
    admin = signed_in("admin")
    elm = admin.send(Server.homes.building_choices())[0].id
    tab = admin.open_tab("/days/{march(3)}/{elm}")
    tab.click(css("td input"))
    expect tab.has_text(css("dialog"), "no reason was kept") and stages(admin) == "overdue"
    tab.click("Mark as connected")
    expect stages(admin) == "connected"
  })
}
