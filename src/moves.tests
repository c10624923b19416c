import calls { Edit, ExportCall }
import test_tabs { css }
import server/scenarios { TestClient, becomes_true, checkpoint, kill, set_peer, start, wait }
import ./buildings { Details }
import ./calendar { march }
import ./dates
import ./inbox { letters_to, mail_to }
import ./main { play }
import ./model { Limits }
import ./neighborhood {
  add_building, add_home, approve_latest, approved, confirm_day, confirmation, finish_day,
  hold_home, move_day, moving, page_of, race, registered, set_crews, tick, ticks_on,
}
import ./people { id_of, invited }
import ./ranking
import ./reports
import ./scenes { Scene, booked_for_march_8, handed_over }
import ./schedule

with scenarios

fn add_oak_tower(admin: TestClient, day: Int) -> Text {
  oak = add_building(admin, "Oak Tower")
  for apartment in ["1", "2"] { _ = add_home(admin, oak, apartment, ticks: [day]) }
  oak
}

// Gives each of a building's days as "8: 1 2", with its apartments after its day of March.
fn work_lists(reader: TestClient, building_id: Str) -> List<Text> {
  reader.send(Server.days.list()).filter(it => it.building_id == building_id).map(day => {
    visits = reader.send(Server.days.work_list(day.date, building_id)).visits
    "{day.date.day}: {visits.map(it => it.apartment).join(" ")}"
  })
}

// Checks that the review and the move both give this reason, and that nothing comes of trying.
fn expect_refusal(scene: Scene, new_day: Int, reason: Str) {
  Scene { admin, elm, ids, .. } = scene
  wait(20s)
  (since, lists, pages) = (checkpoint(), work_lists(admin, elm), ids.map(id => page_of(admin, id)))
  expect admin.send(Server.moves.review(march(8), elm, march(new_day))) == reason
  expect move_day(admin, elm, 8, new_day) fails e and e.message == reason
  expect work_lists(admin, elm) == lists and ids.map(id => page_of(admin, id)) == pages
  expect mail_to("ann", since).is_empty()
}

test "a day's homes go with it, and nothing else about them changes" {
  play(() => {
    Scene { admin, elm, ids, .. } = booked_for_march_8()
    expect admin.send(Server.moves.review(march(8), elm, march(10))) is none
    move_day(admin, elm, 8, 10)
    for page in ids.map(id => page_of(admin, id)) {
      expect page.status == :booked(march(10)) and page.days_waited == 5 and page.misses.is_empty()
      expect ticks_on(page) == [8, 10, 15]
    }

    (crew, _) = invited("cy", :crew)
    expect work_lists(crew, elm) == ["10: 1 2"]
    expect crew.send(Server.days.work_list(march(8), elm)) fails e
      and e.message == "That day isn't confirmed. It may have been canceled or moved."
  })
}

test "a move frees the old date for another building" {
  play(() => {
    Scene { admin, elm, .. } = handed_over()
    oak = add_oak_tower(admin, 8)
    confirm_day(admin, elm, 8)
    expect admin.send(Server.ranking.plan(oak, 8)).ranked.is_empty()
    move_day(admin, elm, 8, 10)
    expect admin.send(Server.ranking.plan(oak, 8)).ranked.map(it => it.date) == [march(8)]
    confirm_day(admin, oak, 8)
    expect work_lists(admin, oak) == ["8: 1 2"]
  })
}

test "a day isn't moved to its own date, or to one that's closed" {
  play(() => {
    scene = booked_for_march_8()
    expect_refusal(scene, 8, "The day is already on that date.")
    expect_refusal(scene, 2, "That date is too soon for the crew.")
    expect_refusal(scene, 13, "The crew doesn't work on that date.")
    expect_refusal(scene, 30, "That date isn't open yet.")
    scene.admin.send(Server.schedule.add_day_off(march(10), "Training"))
    expect_refusal(scene, 10, "The crew doesn't work on that date.")
  })
}

test "a move needs a free crew" {
  play(() => {
    scene = booked_for_march_8()
    Scene { admin, elm, .. } = scene
    oak = add_oak_tower(admin, 10)
    confirm_day(admin, oak, 10)
    expect_refusal(scene, 10, "Every crew is booked elsewhere on that date.")
    set_crews(admin, 2)
    move_day(admin, elm, 8, 10)
    expect work_lists(admin, elm) == ["10: 1 2"] and work_lists(admin, oak) == ["10: 1 2"]
  })
}

test "a day isn't moved onto another of its building's days" {
  play(() => {
    scene = booked_for_march_8()
    Scene { admin, elm, .. } = scene
    for apartment in ["3", "4"] { _ = add_home(admin, elm, apartment, 1, ticks: [15]) }
    confirm_day(admin, elm, 15)
    set_crews(admin, each(1, 2))
    expect_refusal(scene, 15, "This building already has a day on that date.")
  })
}

test "a move fills no free place, which is offered afterward" {
  play(() => {
    Scene { admin, elm, .. } = booked_for_march_8()

    // One that has waited as long is behind them too, as it was added later.
    id = add_home(admin, elm, "3", days_waited: each(1, 5), ticks: [10])
    move_day(admin, elm, 8, 10)
    expect page_of(admin, id).status is :waiting
    expect admin.send(Server.days.list()).map(it => it.can_add) == [1]
    confirm_day(admin, elm, 10)
    expect work_lists(admin, elm) == ["10: 1 2 3"]
  })
}

test "only a coordinator moves a day that has come or passed, and that isn't a miss" {
  play(() => {
    Scene { admin, ann, elm, ids } = booked_for_march_8()
    (days_later, days_waited) = each((7, 12), (8, 13))
    wait(24h * days_later)
    for other in [ann, invited("cy", :crew).0] {
      expect other.send(moving(admin, elm, 8, 15)) fails e and e.kind is :forbidden
    }

    move_day(admin, elm, 8, 15)
    for page in ids.map(id => page_of(admin, id)) {
      expect page.status == :booked(march(15))
      expect page.days_waited == days_waited and page.misses.is_empty()
    }
  })
}

test "a day that the crew has reported on isn't moved" {
  play(() => {
    scene = booked_for_march_8()
    wait(24h * 8)
    (crew, _) = invited("cy", :crew)
    if each(true, false) {
      crew.send(Server.reports.set_connected(scene.ids[0], march(8), scene.elm, true))
    } else {
      finish_day(crew, scene.elm, 8)
    }

    expect_refusal(scene, 15, "The crew has already reported on that day.")
  })
}

test "a move is refused if the list has gained, lost or swapped a home since it was shown" {
  play(() => {
    Scene { admin, elm, .. } = booked_for_march_8()
    (other, _) = invited("di", :coordinator)
    third = add_home(admin, elm, "3", days_waited: 1, ticks: [8, 10])
    before_gain = moving(admin, elm, 8, 10)
    confirm_day(other, elm, 8)
    expect admin.send(before_gain) fails e and e.code == "changed_elsewhere"

    before_loss = moving(admin, elm, 8, 10)
    other.send(Server.dates.set(third, march(8), false))
    expect admin.send(before_loss) fails e and e.code == "changed_elsewhere"

    _ = add_home(admin, elm, "4", days_waited: 2, ticks: [8, 10])
    confirm_day(other, elm, 8)
    expect admin.send(before_loss) fails e and e.code == "changed_elsewhere"
    expect work_lists(admin, elm) == ["8: 1 2 4"]
    move_day(admin, elm, 8, 10)
    expect work_lists(admin, elm) == ["10: 1 2 4"]
  })
}

// ## The rules of booking

fn unticked(apartments: Str) -> Text {
  "Every home has to have ticked that date. Ask {apartments}, or cancel this day and confirm another."
}

test "a day isn't moved to a date that one of its homes hasn't ticked, or has withdrawn" {
  play(() => {
    scene = booked_for_march_8()
    Scene { admin, ann, elm, .. } = scene
    _ = add_home(admin, elm, "10", ticks: [8, 10])
    confirm_day(admin, elm, 8)
    tick(ann, [9])
    expect_refusal(scene, 9, unticked("apartments 2, 10"))

    prepared = moving(admin, elm, 8, 10)
    tick(ann, [10], is_ticked: false)
    expect_refusal(scene, 10, unticked("apartment 1"))
    expect admin.send(prepared) fails e and e.message == unticked("apartment 1")
    tick(ann, [10])
    admin.send(prepared)
  })
}

test "a move passes over nobody who has waited longer, unless they're on hold" {
  play(() => {
    scene = booked_for_march_8()
    Scene { admin, elm, .. } = scene
    _ = add_home(admin, elm, "4", days_waited: 1, ticks: [8, 10])
    confirm_day(admin, elm, 8)

    // It's ahead of all three, or only of the last.
    id = add_home(admin, elm, "3", days_waited: each(6, 2), ticks: [10])
    expect_refusal(
      scene,
      10,
      "Moving would pass over apartment 3, ahead in line for that date. Choose another, or cancel this day and confirm that one.",
    )

    hold_home(admin, id)
    move_day(admin, elm, 8, 10)
  })
}

test "a move doesn't pass over a neighbor even if it would leave them a place" {
  play(() => {
    Scene { admin, elm, .. } = booked_for_march_8()
    _ = add_home(admin, elm, "3", days_waited: 6, ticks: [10])
    expect move_day(admin, elm, 8, 10) fails e and e.message.starts_with("Moving would pass over")
  })
}

const too_few = "This day has too few homes to move, and none of them has passed the maximum wait."

test "a short day is moved only once its home is overdue, and an empty one never is" {
  play(() => {
    scene = booked_for_march_8()
    Scene { admin, ann, elm, ids } = scene
    admin.send(Server.dates.set(ids[1], march(8), false))
    wait(24h * 5)
    expect_refusal(scene, 10, too_few)
    wait(24h)
    if each(true, false) {
      move_day(admin, elm, 8, 10)
      expect work_lists(admin, elm) == ["10: 1"]
    } else {
      tick(ann, [8], is_ticked: false)
      expect_refusal(scene, 10, too_few)
    }
  })
}

test "a day isn't moved with more homes than its building now allows" {
  play(() => {
    scene = booked_for_march_8()
    limits = Limits { min_homes: 2, max_homes: 3, max_wait_days: 10 }
    saved = Details { name: "Elm Court", address: "", limits }
    lowered = Details { ..saved, limits: Limits { ..limits, min_homes: 1, max_homes: 1 } }
    _ = scene.admin.send(Server.buildings.update(scene.elm, Edit.of(saved, lowered)))
    expect_refusal(scene, 10, "This day has more homes than a new day here can hold.")
  })
}

test "an unsettled withdrawal of the new date stops a move, and one of the old date doesn't" {
  play(() => {
    scene = booked_for_march_8()
    tick(registered("bo", scene.elm, "2"), [8, 10], is_ticked: false)
    expect_refusal(
      scene,
      10,
      "Apartment 2 has withdrawn this date. Approve or decline its registration first.",
    )

    move_day(scene.admin, scene.elm, 8, 15)
    approve_latest(scene.admin)
    expect work_lists(scene.admin, scene.elm) == ["15: 1 2"]
  })
}

// ## Mail

test "a household that moves gets one email, which names both dates" {
  play(() => {
    Scene { admin, elm, .. } = booked_for_march_8()
    tick(approved(admin, "bo", elm, "3"), [10])
    wait(20s)
    since = checkpoint()
    move_day(admin, elm, 8, 10)
    expect letters_to("ann", since) == [
      "Your gas connection has moved from Monday, March 8 to Wednesday, March 10. | The crew won't come on Monday, March 8. Someone has to be home on Wednesday, March 10. If that changes, please withdraw the date.",
    ]

    expect mail_to("bo", since).is_empty() and mail_to("admin", since).is_empty()
  })
}

// Returns what Ann is sent about these steps once mail is back, in no particular order.
fn mail_after_outage(steps: fn()) -> List<Text> {
  set_peer("smtp", :down, optional: true)
  steps()
  wait(20s)
  kill()
  since = checkpoint()
  set_peer("smtp", :ok)
  start([])
  wait(15m)
  mail_to("ann", since).sorted()
}

fn moved(day: Int, new_day: Int) -> Text {
  "Your gas connection has moved from {calendar.in_words(march(day))} to {calendar.in_words(march(new_day))}."
}

test "two moves in a mail outage leave only the last date, and the mover hears of withdrawals" {
  play(() => {
    Scene { ann, elm, .. } = booked_for_march_8()
    (second, _) = invited("di", :coordinator)
    mail = mail_after_outage(() => {
      move_day(second, elm, 8, 10)
      wait(each(0s, 20s))
      move_day(second, elm, 10, 15)
    })

    expect mail == [moved(8, 15), moved(10, 15)]

    since = checkpoint()
    tick(ann, [15], is_ticked: false)
    expect mail_to("di", since) == ["A home has withdrawn from Monday, March 15."]
    expect mail_to("admin", since).is_empty()
  })
}

test "a move's email replaces the unsent news of both its dates" {
  play(() => {
    Scene { admin, elm, ids, .. } = handed_over()
    wait(20s)
    mail = mail_after_outage(() => {
      confirm_day(admin, elm, 10)
      admin.send(Server.days.cancel(march(10), elm, Seen.of(ids)))
      confirm_day(admin, elm, 8)
      move_day(admin, elm, 8, 10)
    })

    expect mail == [moved(8, 10)]
    expect mail_after_outage(() => {
      move_day(admin, elm, 10, 15)
      move_day(admin, elm, 15, 10)
    }) == [moved(15, 10)]
  })
}

test "a household still hears that the old date is off if the new one is too" {
  play(() => {
    Scene { admin, ann, elm, ids } = booked_for_march_8()
    is_canceled = each(true, false)
    mail = mail_after_outage(() => {
      move_day(admin, elm, 8, 10)
      if is_canceled {
        admin.send(Server.days.cancel(march(10), elm, Seen.of(ids)))
      } else {
        tick(ann, [10], is_ticked: false)
      }
    })

    of_the_10th = if is_canceled {
      "Your gas connection on Wednesday, March 10 is canceled."
    } else {
      "You're no longer booked for Wednesday, March 10."
    }

    expect mail == ["You're no longer booked for Monday, March 8.", of_the_10th]
  })
}

test "a move's email doesn't overtake an earlier one that the relay is slow to take" {
  play(() => {
    Scene { admin, elm, .. } = handed_over()
    was_moved = each(false, true)
    if was_moved { confirm_day(admin, elm, 8) }
    wait(20s)
    since = checkpoint()
    set_peer("smtp", :slow(5s))
    if was_moved { move_day(admin, elm, 8, 10) } else { confirm_day(admin, elm, 10) }
    wait(1s)
    set_peer("smtp", :ok)
    move_day(admin, elm, 10, 15)
    wait(2s)
    expect not since.outgoing_calls("MAIL ann@example.com").any(it => it.contains("March 15"))
    wait(15m)
    earlier: Text = if was_moved {
      moved(8, 10)
    } else {
      "Your gas connection is booked for Wednesday, March 10."
    }

    expect mail_to("ann", since) == [earlier, moved(10, 15)]
  })
}

// ## Races and crashes

test "of a move and another coordinator's decision at once, just one happens" {
  set_time_limit(2m)
  play(() => {
    Scene { admin, elm, ids, .. } = booked_for_march_8()
    (other, _) = invited("di", :coordinator)
    oak = add_oak_tower(admin, 10)
    _ = add_home(admin, elm, "3", ticks: [8, 10])
    (rival, lists_if_it_wins) = each<(ExportCall<()>, List<Text>)>(
      (moving(other, elm, 8, 15), ["15: 1 2"]),
      (Server.days.cancel(march(8), elm, Seen.of(ids)), []),
      (confirmation(other, elm, 8), ["8: 1 2 3"]),
      (confirmation(other, oak, 10), ["8: 1 2"]),
    )
    succeeded = race([(admin, moving(admin, elm, 8, 10)), (other, rival)]).map(it => it == 200)
    expect succeeded[0] != succeeded[1]
    expect work_lists(admin, elm) == if succeeded[0] { ["10: 1 2"] } else { lists_if_it_wins }
  })
}

test "a withdrawal of the new date that races a move always leaves the home off that date" {
  play(() => {
    Scene { admin, ann, elm, ids } = booked_for_march_8()
    withdrawing = Server.dates.set(ids[0], march(10), false)
    succeeded = race([(admin, moving(admin, elm, 8, 10)), (ann, withdrawing)]).map(it => it == 200)
    expect succeeded[1]
    expect work_lists(admin, elm) == if succeeded[0] { ["10: 2"] } else { ["8: 1 2"] }
  })
}

test "a day moves whole with its email, or not at all, if the server crashes or its disk fails" {
  set_time_limit(5m)
  play(() => {
    Scene { admin, elm, .. } = booked_for_march_8()
    (same_call, call) = (admin.with_header("idempotency-key", "k1"), moving(admin, elm, 8, 10))
    set_peer("smtp", :down, optional: true)
    reply = simulate(() => same_call.post_call(call))
    mail = mail_after_outage(() => {})
    if reply.end == :status(200) or not mail.is_empty() {
      expect work_lists(admin, elm) == ["10: 1 2"] and mail == [moved(8, 10)]
    } else {
      expect work_lists(admin, elm) == ["8: 1 2"]
    }

    same_call.send(call)
    expect work_lists(admin, elm) == ["10: 1 2"]
  })
}

// ## The screen

test "a coordinator picks a date, sees its list, is reminded to phone and agrees" with test_tabs {
  play(() => {
    Scene { admin, ann, elm, .. } = booked_for_march_8()
    _ = add_home(admin, elm, "3", days_waited: 1, ticks: [10])
    since = checkpoint()
    tab = admin.open_tab("/days/{march(8)}/{elm}")
    tab.click("Move this day")
    expect not tab.is_visible(css("button.primary"))
    tab.type("New date", "2027-03-10")
    expect tab.is_visible("Work list for Wednesday, Mar 10")
    expect tab.texts(css("td:nth-child(-n+3)"))
      == ["1", "Family 1", "555-1", "2", "Family 2", "555-2"]
    expect tab.texts(css(".alert")) == [
      "Moving books 2 homes for Wednesday, Mar 10, and frees Monday, Mar 8.",
      "Homes with no active account get no email, so please phone apartment 2.",
    ]

    expect work_lists(admin, elm) == ["8: 1 2"]
    tab.set_network(each(:ok, :lost_reply(1)))
    tab.click("Move the day")
    expect becomes_true(45s, () => tab.is_visible("Work list for Elm Court"))
    expect tab.address() == "/days/{march(10)}/{elm}" and tab.texts(css("td strong")) == ["1", "2"]
    expect tab.is_visible("1 home can join this day")
    expect ann.open_tab("/home").is_visible("Booked for Wednesday, Mar 10")
    expect mail_to("ann", since) == [moved(8, 10)]
  })
}

test "the screen says why a date won't do, and reminds of a disabled account" with test_tabs {
  play(() => {
    Scene { admin, elm, .. } = booked_for_march_8()
    admin.send(Server.people.set_disabled(id_of(admin, "ann"), true))
    tab = admin.open_tab("/days/{march(8)}/{elm}/move")
    for (date, reason) in [
      ("2027-03-13", "The crew doesn't work on that date."),
      ("9999-12-31", "That date isn't open yet."),
      ("2027-02-26", "That date has passed."),
    ] {
      tab.type("New date", date)
      expect tab.texts(css(".alert")) == [reason] and tab.is_disabled("Move the day")
    }

    tab.type("New date", "2027-03-15")
    expect tab.has_text(css("main"), "please phone apartments 1 and 2.")
    expect not tab.is_disabled("Move the day")
  })
}

test "only a coordinator is offered a move, and only until the crew reports" with test_tabs {
  play(() => {
    Scene { admin, ann, elm, ids } = booked_for_march_8()
    wait(24h * 8)
    (address, (crew, _)) = ("/days/{march(8)}/{elm}", invited("cy", :crew))
    expect admin.open_tab(address).is_visible("Move this day")
    expect not crew.open_tab(address).is_visible("Move this day")
    for other in [ann, copy crew] {
      expect not other.open_tab("{address}/move").is_visible("New date")
    }

    crew.send(Server.reports.set_connected(ids[0], march(8), elm, true))
    expect not admin.open_tab(address).is_visible("Move this day")
  })
}

test "a home that's added while the coordinator is looking stops the move" with test_tabs {
  play(() => {
    Scene { admin, elm, .. } = booked_for_march_8()
    (other, _) = invited("di", :coordinator)
    _ = add_home(admin, elm, "3", days_waited: 1, ticks: [8, 10])
    tab = admin.open_tab("/days/{march(8)}/{elm}/move")
    tab.type("New date", "2027-03-10")
    confirm_day(other, elm, 8)
    wait(each(0s, 10s))  // The page may have heard of it by now.
    tab.click("Move the day")
    expect tab.has_text(css("body"), "changed") and work_lists(admin, elm) == ["8: 1 2 3"]

    tab.reload()
    tab.click("Move the day")
    expect work_lists(admin, elm) == ["10: 1 2 3"]
  })
}
