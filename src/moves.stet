// Moving a confirmed day to another date. That books its homes for the new date, so it has to
// follow each rule of booking. If one home can't go, none does.
import calls { Seen }
import time { Date }
import extra/text_order
import server/backend { Now, Staff, Tx, User }
import ./access
import ./calendar
import ./days
import ./home_table
import ./model { Day, DayKey }
import ./notices
import ./queue { Place }
import ./state { State }
import ./turnout { Turnout }
import ./unsettled

// Returns why a day can't be moved to `new_date`, or none if it can.
export query review(
  staff: Staff,
  now: Now,
  db: State,
  date: Date,
  building_id: Text,
  new_date: Date,
) -> Text? {
  refusal(db, User.of_staff(staff), (date, building_id), new_date, calendar.today(db, now))
}

// `seen` has the ids of the homes that the coordinator was shown.
export mutation move(
  staff: Staff,
  edit db: State,
  edit tx: Tx,
  date: Date,
  building_id: Text,
  new_date: Date,
  seen: Seen<List<Text>>,
) {
  day = (date, building_id)
  new_day = (new_date, building_id)
  today = calendar.today(db, tx.now)
  if refusal(db, User.of_staff(staff), day, new_date, today) is some(reason) {
    fail calls.invalid(reason)
  }

  ids = home_table.booked_on(db.homes, day)
  seen.check_unchanged(
    ids,
    message: "The homes for this day have changed. Check the list, and move it again.",
  )

  home_table.release(edit db.homes, day)
  db.days.remove(day)
  db.days.insert(new_day, Day { confirmed_by: tx.user_id })
  home_table.book(edit db.homes, ids, new_day)
  for id in ids { notices.tell_of_move(db, edit tx, id, date, new_date) }
}

fn refusal(db: State, user: User, day: DayKey, new_date: Date, today: Date) -> Text? {
  _ = access.day(db, user, day)
  if days.has_report(db, day) { return "The crew has already reported on that day." }
  if new_date == day.0 { return "The day is already on that date." }
  if db.days.has((new_date, day.1)) { return "This building already has a day on that date." }
  if calendar.closure_at(db, day.1, today, new_date) is some(closed) { return closed.message }

  (moving, limits) = (Turnout(db.homes, day).booked, db.building_on(day).limits)
  if not queue.is_worth_a_trip(moving, limits, today) {
    return "This day has too few homes to move, and none of them has passed the maximum wait."
  }

  if moving.size > limits.max_homes {
    return "This day has more homes than a new day here can hold."
  }

  unticked = moving.filter(it => db.homes.get(it.home_id)?.dates.has(new_date) != true)
  if not unticked.is_empty() {
    return "Every home has to have ticked that date. Ask {apartments_of(db, user, unticked)}, or cancel this day and confirm another."
  }

  waiting = Turnout(db.homes, (new_date, day.1)).available
  passed_over = waiting.filter(other => moving.any(it => queue.is_ahead(other, it)))
  if not passed_over.is_empty() {
    return "Moving would pass over {apartments_of(db, user, passed_over)}, ahead in line for that date. Choose another, or cancel this day and confirm that one."
  }

  withdrawals = unsettled.in_building(db, user, day.1, today)
  unsettled.refusal(withdrawals, moving.map(it => it.home_id), new_date)
}

// Gives homes as "apartments 2, 10", in the order of their doors.
fn apartments_of(db: State, user: User, places: [Place]) -> Text {
  doors = places.map(it => access.household(db, user, it.home_id).apartment)
  noun = if doors.size == 1 { "apartment" } else { "apartments" }
  "{noun} {doors.sorted_by(it => text_order.sort_key(it)).join(", ")}"
}
