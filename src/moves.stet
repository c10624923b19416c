// Moving a confirmed day to another date. That books its homes for the new date, so it has to
// follow each rule of booking. If one home can't go, none does.
import calls { Seen }
import time { Date }
import extra/text_order
import server/backend { Now, Staff, Tx, User }
import ./access
import ./calendar
import ./days
import ./home_table { Homes, is_available, is_booked, with_status }
import ./model { Day, DayKey, Limits }
import ./notices
import ./queue { Place }
import ./state { State }
import ./turnout { Turnout }
import ./unsettled
import ./withdrawal_rules { is_withdrawn_by_registration }

// Returns why a day can't be moved to `new_date`, or none if it can.
export query review(
  staff: Staff,
  now: Now,
  db: State,
  date: Date,
  building_id: Text,
  new_date: Date,
) -> Text? {
  refusal(db, User.of_staff(staff), (date, building_id), new_date, calendar.today(db, now))
}

// `seen` has the ids of the homes that the coordinator was shown.
export mutation move(
  staff: Staff,
  edit db: State,
  edit tx: Tx,
  date: Date,
  building_id: Text,
  new_date: Date,
  seen: Seen<List<Text>>,
) {
  day = (date, building_id)
  today = calendar.today(db, tx.now)
  if refusal(db, User.of_staff(staff), day, new_date, today) is some(reason) {
    fail calls.invalid(reason)
  }

  ids = home_table.booked_on(db.homes, day)
  seen.check_unchanged(
    ids,
    message: "The homes for this day have changed. Check the list, and move it again.",
  )

  home_table.move(edit db.homes, day, new_date)
  db.days.remove(day)
  db.days.insert((new_date, building_id), Day { revision: tx.new_id(), confirmed_by: tx.user_id })
  for id in ids { notices.tell_of_move(db, edit tx, id, date, new_date) }
}

// Proves that a move is of just the homes that the coordinator saw, to the date that they chose,
// and changes no other home or day. As with `booking.books_what_was_seen`, nothing calls this.
pub fn moves_what_was_seen(
  staff: Staff,
  edit db: State,
  edit tx: Tx,
  day: DayKey,
  new_date: Date,
  seen: Seen<List<Text>>,
) -> ProofOnly<Bool> fails nothing {
  claim result

  (before, today, user_id) = (copy db, calendar.today(db, tx.now), copy tx.user_id)
  new_day = (new_date, day.1)
  move(staff, edit db, edit tx, day.0, day.1, new_date, seen) catch _ { return proof_only(true) }
  proof_only(
    may_move_to(before, day, new_date, today)
      and db.days.row(day) is none
      and db.days.row(new_day) is some(moved)
      and moved == Day { confirmed_by: user_id, revision: moved.revision }
      and every key: DayKey {
        key == day or key == new_day or db.days.row(key) == before.days.row(key)
      }
      and every id: Text {
        identical(
          db.homes.row(id),
          with_status(before.homes.row(id), :booked(new_date), seen.value.has(id)),
        )
      }
  )
}

fn refusal(db: State, user: User, day: DayKey, new_date: Date, today: Date) -> Text? {
  claim if succeeds and result is none {
    db.days.row(day) is not none
      and may_move_to(db, day, new_date, today)
      and db.buildings.row(day.1) is some(building)
      and may_all_go(db.homes, day, new_date, building.limits, today)
  }

  claim if succeeds and result is none {
    every id: Text {
      if db.homes.row(id) is some(home) and is_booked(home, day) {
        not is_withdrawn_by_registration(db, id, new_date)
      }
    }
  }

  _ = access.day(db, user, day)
  if date_refusal(db, day, new_date, today) is some(reason) { return reason }
  if homes_refusal(db, user, day, new_date, today) is some(reason) { return reason }
  withdrawals = unsettled.in_building(db, user, day.1, today)
  unsettled.refusal(withdrawals, home_table.booked_on(db.homes, day), new_date)
}

spec fn may_move_to(db: State, day: DayKey, new_date: Date, today: Date) -> Bool {
  db.days.row(day)?.is_finished != true
    and home_table.has_nobody_connected(db.homes, day)
    and new_date != day.0
    and db.days.row((new_date, day.1)) is none
    and calendar.is_open(db, (new_date, day.1), today)
}

fn date_refusal(db: State, day: DayKey, new_date: Date, today: Date) -> Text? {
  claim (result is none) == may_move_to(db, day, new_date, today)

  if days.has_report(db, day) { return "The crew has already reported on that day." }
  if new_date == day.0 { return "The day is already on that date." }
  if db.days.has((new_date, day.1)) { return "This building already has a day on that date." }
  (try calendar.closure_at(db, day.1, today, new_date)).message
}

spec fn may_all_go(homes: Homes, day: DayKey, new_date: Date, limits: Limits, today: Date) -> Bool {
  count = homes.rows_with(it => it.booked, day).size()
  count <= limits.max_homes
    and (count >= limits.min_homes or not turnout.has_nobody_overdue(homes, day, limits, today))
    and every id: Text {
      if homes.row(id) is some(home) and is_booked(home, day) {
        home.dates.has(new_date) and every other_id: Text {
          if homes.row(other_id) is some(other) and is_available(other, (new_date, day.1)) {
            home.waiting_since < other.waiting_since
              or (home.waiting_since == other.waiting_since and id < other_id)
          }
        }
      }
    }
}

fn homes_refusal(db: State, user: User, day: DayKey, new_date: Date, today: Date) -> Text? {
  claim if succeeds {
    (result is none) == may_all_go(db.homes, day, new_date, db.building_on(day).limits, today)
  }

  (moving, limits) = (Turnout(db.homes, day).booked, db.building_on(day).limits)
  if not queue.is_worth_a_trip(moving, limits, today) {
    return "This day has too few homes to move, and none of them has passed the maximum wait."
  }

  if moving.size > limits.max_homes {
    return "This day has more homes than a new day here can hold."
  }

  unticked = moving.filter(it => db.homes.get(it.home_id)?.dates.has(new_date) != true)
  if not unticked.is_empty() {
    return "Every home has to have ticked that date. Ask {apartments_of(db, user, unticked)}, or cancel this day and confirm another."
  }

  waiting = Turnout(db.homes, (new_date, day.1)).available
  passed_over = waiting.filter(other => moving.any(it => queue.is_ahead(other, it)))
  if passed_over.is_empty() { return none }
  "Moving would pass over {apartments_of(db, user, passed_over)}, ahead in line for that date. Choose another, or cancel this day and confirm that one."
}

// Gives homes as "apartments 2, 10", in the order of their doors.
fn apartments_of(db: State, user: User, places: [Place]) -> Text {
  doors = places.map(it => access.household(db, user, it.home_id).apartment)
  noun = if doors.size == 1 { "apartment" } else { "apartments" }
  "{noun} {doors.sorted_by(it => text_order.sort_key(it)).join(", ")}"
}
