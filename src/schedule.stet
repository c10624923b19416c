// The coordinator's settings for when the crews work.
import calls { Edit }
import time { Date }
import tzdata
import server/backend { Now, Staff }
import ./calendar
import ./model { Name, Schedule }
import ./state { State }

pub data DayOff { key date: Date, reason: Text }

export query get(_: Staff, db: State) -> Schedule { db.schedule }

export query time_zones(_: Staff) -> List<Text> { tzdata.names() }

// allow(mass-assignment): a coordinator may set every part of the schedule.
export mutation update(_: Staff, now: Now, edit db: State, change: Edit<Schedule>) -> Schedule {
  schedule = change.over(db.schedule)
  if tzdata.load(schedule.time_zone) is none {
    fail calls.invalid("Choose a time zone from the list.")
  }

  for (date, _) in db.days.all().from(calendar.today(db, now)).keys() {
    if db.days.count_under(date) > schedule.crews {
      day = calendar.in_words(date)
      fail calls.invalid(
        "More days than that are confirmed for {day}. Cancel one first.",
        field: "crews",
      )
    }
  }

  db.schedule = schedule
  schedule
}

export query days_off(_: Staff, now: Now, db: State) -> List<DayOff> {
  coming = db.days_off.all().from(calendar.today(db, now))
  coming.map(row => DayOff { date: row.key(), reason: row.value() })
}

export mutation add_day_off(_: Staff, now: Now, edit db: State, date: Date, reason: Name) {
  if date < calendar.today(db, now) { fail calls.invalid("That date has passed.", field: "date") }
  if db.days.count_under(date) > 0 {
    fail calls.invalid("A day is confirmed for that date. Cancel it first.", field: "date")
  }

  db.days_off.put(date, reason)
}

export mutation remove_day_off(_: Staff, edit db: State, date: Date) { db.days_off.remove(date) }
