import test_tabs { css }
import server/scenarios { wait }
import ./account { signed_in }
import ./calendar { march }
import ./main { play }
import ./neighborhood { add_building, add_home, confirm_day }
import ./reports
import ./scenes { booked_for_march_3 }
import ./days

with scenarios

test "a coordinator changes the schedule" with test_tabs {
  play(() => {
    admin = signed_in("admin")
    tab = admin.open_tab("/schedule")
    for weekday in ["Mon", "Wed", "Sat"] { tab.click(weekday) }
    tab.type("Days of notice", "3")
    tab.type("Weeks to plan ahead", "6")
    tab.type("Crews", "2")
    tab.type("Time zone", "kolk")
    tab.click("Asia/Kolkata")
    tab.click("Save")
    expect admin.send(Server.schedule.get()) == Schedule {
      weekdays: [:tuesday, :thursday, :friday, :saturday],
      notice_days: 3,
      weeks_ahead: 6,
      crews: 2,
      time_zone: "Asia/Kolkata",
    }
  })
}

test "an unknown time zone is refused" {
  play(() => {
    change = Edit.of(Schedule {}, Schedule { time_zone: "Mars/Olympus" })
    expect signed_in("admin").send(Server.schedule.update(change)) fails e
      and e.message == "Choose a time zone from the list."
  })
}

test "a day off is added and reopened, but not in the past" with test_tabs {
  play(() => {
    tab = signed_in("admin").open_tab("/schedule")
    tab.type("Occasion", "Training")
    tab.type("Date", "2027-02-28")
    tab.click("Add a day off")
    expect tab.is_visible("That date has passed.")

    tab.type("Date", "{march(10)}")
    tab.click("Add a day off")
    expect tab.has_text(css(".days-off li"), "Wednesday, March 10, 2027")
    tab.click("Reopen Mar 10, 2027")
    expect tab.count(css(".days-off li")) == 0
  })
}

test "a date with a confirmed day can't become a day off" {
  play(() => {
    expect booked_for_march_3().admin.send(Server.schedule.add_day_off(march(3), "Holiday")) fails e
      and e.message == "A day is confirmed for that date. Cancel it first."
  })
}

test "a day that the crew is working can't be filled again when a new time zone brings back yesterday" {
  play(() => {
    admin = signed_in("admin")
    elm = add_building(admin)
    in_utc = admin.send(Server.schedule.update(Edit.of(Schedule {}, Schedule { notice_days: 1 })))
    ids = ["1", "2", "3", "4", "5"].map(it => add_home(admin, elm, it, ticks: [3]))
    confirm_day(admin, elm, 3)
    wait(48h)
    for id in ids[..each(1, 3)] {
      admin.send(Server.reports.set_connected(id, march(3), elm, true))
    }

    in_hawaii = Schedule { ..in_utc, time_zone: "Pacific/Honolulu" }
    _ = admin.send(Server.schedule.update(Edit.of(in_utc, in_hawaii)))
    expect confirm_day(admin, elm, 3) fails e and e.message == "That date has passed."
    expect admin.send(Server.days.list()).map(it => (it.homes, it.can_add)) == [(3, 0)]
  })
}
