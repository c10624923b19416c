// What the crew reports from a day.
import calls { Seen }
import time { Date }
import server/backend { Tx, User }
import ./access
import ./calendar
import ./home_table
import ./model { Day, Status }
import ./notices
import ./state { State }

export mutation set_connected(
  user: User,
  edit db: State,
  edit tx: Tx,
  home_id: Text,
  date: Date,
  building_id: Text,
  is_connected: Bool,
) {
  day = access.day(db, user, (date, building_id))
  check_has_come(date, calendar.today(db, tx.now))
  home = access.listed_home(db, user, (date, building_id), home_id)
  status: Status = if is_connected {
    :connected(date)
  } else if day.is_finished or not home.dates.has(date) {
    :waiting
  } else {
    :booked(date)
  }

  db.set_status(home_id, status)
  if home.status is :connected(_) and status is :waiting {
    notices.tell_resident(db, edit tx, home_id, :missed(date))
  }
}

// Ends the day. The homes that weren't connected go back in line, and `seen` has their ids.
export mutation finish(
  user: User,
  edit db: State,
  edit tx: Tx,
  date: Date,
  building_id: Text,
  seen: Seen<List<Text>>,
) {
  key = (date, building_id)
  day = access.day(db, user, key)
  check_has_come(date, calendar.today(db, tx.now))
  if day.is_finished { fail calls.invalid("That day has already been finished.") }

  missed = home_table.booked_on(db.homes, key)
  seen.check_unchanged(missed)
  db.days.put(key, Day { ..day, is_finished: true, final_list: db.homes_on(key) })
  home_table.release(edit db.homes, key)
  for id in missed { notices.tell_resident(db, edit tx, id, :missed(date)) }
}

fn check_has_come(date: Date, today: Date) {
  if date > today { fail calls.invalid("That day hasn't come yet.") }
}
