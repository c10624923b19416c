// Each of these plays a scene twice, changing only a secret, and fails if any route then sends an
// outsider something different.
import calls { Edit, Seen }
import server/scenarios { TestClient, anonymous, wait }
import server/two_worlds
import ./account { signed_in }
import ./booking
import ./calendar { march }
import ./dates
import ./days
import ./holds
import ./homes
import ./main { play }
import ./model { Hold, Household }
import ./moves
import ./neighborhood {
  add_building, add_home, approved, confirm_day, confirmation, family_in, finish_day, finishing,
  home_of, tick,
}
import ./people { invited }
import ./phoning
import ./reports
import ./roster

with scenarios

// two_worlds can't work out these calls' arguments by itself.
fn ask_for_the_day(outsider: TestClient, building_id: Str, day: Int) {
  expect outsider.send(Server.booking.review(march(day), building_id)) fails _
  expect outsider.send(Server.days.work_list(march(day), building_id)) fails _
  expect outsider.send(Server.phoning.about_day(march(day), building_id)) fails _
  nobody = Seen.of(List<Text>())
  terms = Seen.of(booking.Terms { existing: none, chosen_ids: [] })
  expect outsider.send(Server.booking.confirm(march(day), building_id, terms)) fails _
  expect outsider.send(Server.days.cancel(march(day), building_id, nobody)) fails _
  expect outsider.send(Server.moves.review(march(day), building_id, march(10))) fails _
  expect outsider.send(Server.moves.move(march(day), building_id, march(10), nobody)) fails _
  expect outsider.send(Server.reports.finish(march(day), building_id, nobody, Map())) fails _
}

fn ask_for_the_homes(outsider: TestClient, building_id: Str, day: Int, home_ids: [Text]) {
  for id in home_ids {
    expect outsider.send(Server.reports.set_connected(id, march(day), building_id, true)) fails _
    why = reports.Explanation { reason: :out_of_time }
    expect outsider.send(Server.reports.undo_mark(id, march(day), building_id, why)) fails _
    expect outsider.send(Server.roster.set_waiting_since(id, Edit.of(march(1), march(1)))) fails _
    nothing = Seen.of(reports.Correction { misses: [], hold: none })
    expect outsider.send(
      Server.reports.take_back_miss(id, march(day), building_id, nothing)
    ) fails _
    seen = Seen.of(Hold { since: march(1), remark: "Meter is missing" })
    expect outsider.send(Server.holds.release(id, seen)) fails _
    expect outsider.send(Server.holds.turn_down(id, seen, "Not yet")) fails _
  }
}

test "a resident can't tell which neighbor ticked a date, even if one is overdue" {
  set_time_limit(10m)
  two_worlds.run(play, worlds => {
    admin = signed_in("admin")
    elm = add_building(admin, min_homes: 3)
    ann = approved(admin, "ann", elm, "1")
    (overdue, recent) = (add_home(admin, elm, "2", days_waited: 40), add_home(admin, elm, "3"))
    _ = worlds.secretly_either(
      owner: admin,
      outsiders: [copy ann],
      () => admin.post_call(Server.dates.set(overdue, march(8), true)),
      () => admin.post_call(Server.dates.set(recent, march(8), true)),
    )

    ask_for_the_day(ann, elm, 8)
    ask_for_the_homes(ann, elm, 8, [overdue, recent])
  })
}

test "a resident can't tell which neighbor is booked with them" {
  set_time_limit(10m)
  two_worlds.run(play, worlds => {
    admin = signed_in("admin")
    elm = add_building(admin)
    ann = approved(admin, "ann", elm, "1")
    tick(ann, [8])
    (ahead, behind) = (add_home(admin, elm, "2", days_waited: 5), add_home(admin, elm, "3"))
    _ = worlds.secretly_either(
      owner: admin,
      outsiders: [copy ann],
      () => admin.post_call(Server.dates.set(ahead, march(8), true)),
      () => admin.post_call(Server.dates.set(behind, march(8), true)),
    )

    confirm_day(admin, elm, 8)
    ask_for_the_day(ann, elm, 8)
    ask_for_the_homes(ann, elm, 8, [ahead, behind])
  })
}

test "a resident can't tell which neighbor withdrew from a day, even if the other is overdue" {
  set_time_limit(10m)
  two_worlds.run(play, worlds => {
    admin = signed_in("admin")
    elm = add_building(admin)
    ann = approved(admin, "ann", elm, "1")
    overdue = add_home(admin, elm, "2", days_waited: 40, ticks: [8])
    recent = add_home(admin, elm, "3", ticks: [8])
    confirm_day(admin, elm, 8)
    _ = worlds.secretly_either(
      owner: admin,
      outsiders: [copy ann],
      () => admin.post_call(Server.dates.set(overdue, march(8), false)),
      () => admin.post_call(Server.dates.set(recent, march(8), false)),
    )

    ask_for_the_day(ann, elm, 8)
    ask_for_the_homes(ann, elm, 8, [overdue, recent])
  })
}

// Only an overdue home is booked alone, so to see such a day would be to see who is home on it. The
// count for March 9 has to fall, but it falls as it would if any neighbor withdrew that date.
test "a day for one overdue home looks like another neighbor's withdrawal" {
  set_time_limit(10m)
  two_worlds.run(play, worlds => {
    admin = signed_in("admin")
    elm = add_building(admin)
    ann = approved(admin, "ann", elm, "1")
    overdue = add_home(admin, elm, "2", days_waited: 40, ticks: [8, 9])
    recent = add_home(admin, elm, "3", ticks: [9])
    confirming = confirmation(admin, elm, 8)
    _ = worlds.secretly_either(
      owner: admin,
      outsiders: [copy ann],
      () => admin.post_call(confirming),
      () => admin.post_call(Server.dates.set(recent, march(9), false)),
    )

    ask_for_the_day(ann, elm, 8)
    ask_for_the_homes(ann, elm, 8, [overdue, recent])
  })
}

test "a resident can't tell which of the neighbors ahead of them was out when the crew came" {
  set_time_limit(10m)
  two_worlds.run(play, worlds => {
    admin = signed_in("admin")
    elm = add_building(admin)
    ann = approved(admin, "ann", elm, "1")
    overdue = add_home(admin, elm, "2", days_waited: 40, ticks: [3])
    recent = add_home(admin, elm, "3", days_waited: 1, ticks: [3])
    confirm_day(admin, elm, 3)
    wait(48h)
    _ = worlds.secretly_either(
      owner: admin,
      outsiders: [copy ann],
      () => admin.post_call(Server.reports.set_connected(overdue, march(3), elm, true)),
      () => admin.post_call(Server.reports.set_connected(recent, march(3), elm, true)),
    )

    expect home_of(ann).standing?.connected == 1
    finish_day(admin, elm, 3)
    ask_for_the_day(ann, elm, 3)
    ask_for_the_homes(ann, elm, 3, [overdue, recent])
  })
}

test "a household that isn't booked is hidden from neighbors, visitors and the crew" {
  set_time_limit(10m)
  two_worlds.run(play, worlds => {
    admin = signed_in("admin")
    elm = add_building(admin)
    (ann, (crew, _)) = (approved(admin, "ann", elm, "1"), invited("cy", :crew))
    id = add_home(admin, elm, "2", ticks: [8])
    changed = Household { ..family_in("7"), note: "The key is under the mat" }
    _ = worlds.secretly(owner: admin, outsiders: [copy ann, copy crew, anonymous()], () => {
      admin.post_call(Server.homes.update(id, Edit.of(family_in("2"), changed)))
    })

    for outsider in [ann, crew] {
      ask_for_the_day(outsider, elm, 8)
      ask_for_the_homes(outsider, elm, 8, [copy id])
    }
  })
}

test "a neighbor who is held looks just like one who was removed" {
  set_time_limit(10m)
  two_worlds.run(play, worlds => {
    admin = signed_in("admin")
    elm = add_building(admin)
    ann = approved(admin, "ann", elm, "1")
    id = add_home(admin, elm, "2", days_waited: 40, ticks: [8])
    _ = worlds.secretly_either(
      owner: admin,
      outsiders: [copy ann],
      () => admin.post_call(Server.holds.hold(id, "Meter is missing")),
      () => admin.post_call(Server.homes.remove(id, Seen.of(:waiting))),
    )

    ask_for_the_day(ann, elm, 8)
    ask_for_the_homes(ann, elm, 8, [id])
  })
}

test "neither a resident nor, once the day is finished, the crew can tell why a home was missed" {
  set_time_limit(10m)
  two_worlds.run(play, worlds => {
    admin = signed_in("admin")
    elm = add_building(admin)
    (ann, (crew, _)) = (approved(admin, "ann", elm, "1"), invited("cy", :crew))
    id = add_home(admin, elm, "2", days_waited: 40, ticks: [3])
    confirm_day(admin, elm, 3)
    wait(48h)
    (one, other) =
      (finishing(admin, elm, 3, :nobody_home, "The dog barked"), finishing(admin, elm, 3))
    _ = worlds.secretly_either(
      owner: admin,
      outsiders: [copy ann, copy crew],
      () => admin.post_call(one),
      () => admin.post_call(other),
    )

    for outsider in [ann, crew] {
      ask_for_the_day(outsider, elm, 3)
      ask_for_the_homes(outsider, elm, 3, [copy id])
    }
  })
}
