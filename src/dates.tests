import test_tabs { css }
import server/scenarios { becomes_true, wait }
import ./account { signed_in }
import ./calendar { march }
import ./main { play }
import ./neighborhood { add_building, add_home, approved, home_of, registered, tick, tile }
import ./schedule

with scenarios

test "each date says how many more neighbors it needs" with test_tabs {
  play(() => {
    admin = signed_in("admin")
    (elm, oak) = (add_building(admin, min_homes: 3), add_building(admin, "Oak House"))
    _ = add_home(admin, elm, "1", ticks: [8, 9, 10])
    _ = add_home(admin, elm, "2", ticks: [9, 10])
    _ = add_home(admin, elm, "3", ticks: [10])

    // Neither of these counts, since one is in another building and the other isn't approved.
    _ = add_home(admin, oak, "1", ticks: [5, 8])
    tick(registered("mal", elm, "9"), [5, 8])

    tab = approved(admin, "ann", elm, "4").open_tab("/home")
    expect tab.texts(css(".weekday")) == ["Mon", "Tue", "Wed", "Thu", "Fri"]
    expect tab.texts(css(".date strong"))[4..6] == ["Mar 5", "Mar 8"]
    expect tile(tab, 5) == "Needs you +2"
    expect tile(tab, 8) == "Needs you +1, 1 neighbor"
    expect tile(tab, 9) == "Just needs you, 2 neighbors"
    expect tile(tab, 10) == "Enough homes, 3 neighbors"

    for day in ["Monday, Mar 8", "Tuesday, Mar 9"] { tab.click(day) }
    expect tile(tab, 8) == "Needs 1 more, 1 neighbor"
      and tile(tab, 9) == "Enough homes, 2 neighbors"

    tab.click("Tuesday, Mar 9")
    _ = add_home(admin, elm, "5", ticks: [8])
    expect becomes_true(15s, () => tile(tab, 8) == "Enough homes, 2 neighbors")
    expect tile(tab, 9) == "Just needs you, 2 neighbors"
    expect tab.texts(css(".standing dd")) == ["4 of 5", "0 days", "0"]
  })
}

test "a home that has passed the maximum wait needs no neighbors" with test_tabs {
  play(() => {
    admin = signed_in("admin")
    elm = add_building(admin, min_homes: 3)
    _ = add_home(admin, elm, "1", days_waited: 11)
    tab = approved(admin, "ann", elm, "1").open_tab("/home")
    expect tab.is_visible("You don't need any neighbors") and tile(tab, 8) == "Just needs you"
  })
}

test "a home that isn't approved sees no counts" {
  play(() => {
    admin = signed_in("admin")
    elm = add_building(admin)
    _ = add_home(admin, elm, "1", ticks: [8])
    home = home_of(registered("mal", elm, "9"))
    expect home.standing is none and home.dates.all(it => it.neighbors == 0)
  })
}

test "the server refuses each date that the calendar doesn't offer" with test_tabs {
  play(() => {
    ann = registered("ann", add_building(signed_in("admin")), "1")
    tab = ann.open_tab("/home")
    expect tab.is_disabled("Tuesday, Mar 2") and tab.is_disabled("Tuesday, Mar 30")
    expect tab.is_enabled("Wednesday, Mar 3") and tab.is_enabled("Monday, Mar 29")
    expect tick(ann, [2]) fails e and e.message == "That date is too soon for the crew."
    expect tick(ann, [6]) fails e and e.message == "The crew doesn't work on that date."
    expect tick(ann, [30]) fails e and e.message == "That date isn't open yet."
    tab.close()
    wait(24h)
    expect tick(ann, [1]) fails e and e.message == "That date has passed."
  })
}

test "a tick can still be withdrawn after its date has closed" with test_tabs {
  play(() => {
    admin = signed_in("admin")
    ann = approved(admin, "ann", add_building(admin), "1")
    tick(ann, [8])
    admin.send(Server.schedule.add_day_off(march(8), "Holiday"))
    ann.open_tab("/home").click("Monday, Mar 8")
    expect not home_of(ann).dates.any(it => it.is_ticked)
  })
}

test "a tick shows at once, and goes back if it can't be saved" with test_tabs {
  play(() => {
    tab = registered("ann", add_building(signed_in("admin")), "1").open_tab("/home")
    tab.set_network(:offline)
    tab.click("Monday, Mar 8")
    expect tab.is_checked("Monday, Mar 8") and not tab.is_checked("Tuesday, Mar 9")
    wait(1m)
    expect not tab.is_checked("Monday, Mar 8")
  })
}

test "a slow or repeated tick doesn't undo the withdrawal that followed it" with test_tabs {
  play(() => {
    ann = registered("ann", add_building(signed_in("admin")), "1")
    tab = ann.open_tab("/home")
    tab.set_network(each(:late_request(5s), :lost_request(1), :lost_reply(1), :repeat(5s)))
    tab.click("Monday, Mar 8")
    tab.set_network(:ok)
    tab.click("Monday, Mar 8")
    wait(1m)
    expect not home_of(ann).dates.any(it => it.is_ticked) and not tab.is_checked("Monday, Mar 8")
  })
}

test "a home keeps one answer for each date, and none for a date that's past or far off" {
  var home = Home {
    building_id: "elm",
    resident_id: none,
    waiting_since: march(1),
    status: :waiting,
  }

  far_off = Date { year: 9999, month: 12, day: 31 }
  for number, (today, date) in [(1, march(3)), (1, march(8)), (4, march(8)), (4, far_off)] {
    record(edit home, Answer { date, is_ticked: false, number }, march(today))
  }

  expect home.answers == [Answer { date: march(8), is_ticked: false, number: 2 }]
}
