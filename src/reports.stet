// What the crew reports from a day.
import calls { CallError, Seen }
import time { Date }
import server/backend { Now, Staff, Tx, User }
import ./access
import ./calendar
import ./holding
import ./home_table
import ./model { Day, DayKey, Hold, Home, Miss, Reason, Remark, Status }
import ./notices
import ./state { State }

// Why a home wasn't connected, as it was entered.
pub data Explanation { reason: Reason? = none, remark: Text = "" }

// Marks a home or undoes its mark, with one tap. A finished day is corrected by `undo_mark` and
// `take_back_miss` instead.
export mutation set_connected(
  user: User,
  edit db: State,
  edit tx: Tx,
  home_id: Text,
  date: Date,
  building_id: Text,
  is_connected: Bool,
) {
  day = access.day(db, user, (date, building_id))
  check_has_come(date, calendar.today(db, tx.now))
  home = access.listed_home(db, user, (date, building_id), home_id)
  if day.is_finished { return check_late_tap(db, user, home_id, home, is_connected) }

  status: Status = if is_connected {
    :connected(date)
  } else if home.dates.has(date) {
    :booked(date)
  } else {
    :waiting
  }

  db.set_status(home_id, status)
  if home.status is :connected(_) and status is :waiting {
    notices.tell_resident(db, edit tx, home_id, :unmarked(date))
  }
}

// A tap can arrive after its day is finished. It then changes nothing, and is refused unless it
// only repeats a mark.
fn check_late_tap(db: State, user: User, home_id: Str, home: Home, is_connected: Bool) {
  if not is_connected {
    fail needs_reason(access.household(db, user, home_id).apartment)
  }

  if home.status is not :connected(_) {
    fail calls.invalid(
      "That day has been finished without this home. Tap its box again to correct that."
    )
  }
}

// Turns a mark on a finished day into a miss.
export mutation undo_mark(
  user: User,
  edit db: State,
  edit tx: Tx,
  home_id: Text,
  date: Date,
  building_id: Text,
  explanation: Explanation,
) {
  today = calendar.today(db, tx.now)
  home = home_to_correct(db, user, (date, building_id), home_id, today)
  miss = miss_of(db, user, home_id, date, explanation)
  if home.status is not :connected(_) {
    if home.misses.has(miss) { return }
    fail calls.invalid("That home is no longer marked as connected.")
  }

  db.homes.put(home_id, holding.missed(home, miss, today))
  notices.tell_resident(db, edit tx, home_id, :missed(miss))
}

// What a home loses if it's marked as connected on a finished day. It has no miss to lose if that
// was before reasons were kept.
pub data Correction { misses: List<Miss>, hold: Hold? }

pub fn correction_of(home: Home, date: Date) -> Correction {
  Correction { misses: home.misses.filter(it => it.date == date), hold: home.hold() }
}

// Marks a home as connected on a finished day.
export mutation take_back_miss(
  staff: Staff,
  now: Now,
  edit db: State,
  home_id: Text,
  date: Date,
  building_id: Text,
  seen: Seen<Correction>,
) {
  today = calendar.today(db, now)
  home = home_to_correct(db, User.of_staff(staff), (date, building_id), home_id, today)
  seen.check_unchanged(
    correction_of(home, date),
    message: "That home's miss or hold has changed. Look again before you mark it.",
  )

  db.homes.put(home_id, holding.connected_after_all(home, date, today))
}

fn home_to_correct(db: State, user: User, key: DayKey, home_id: Str, today: Date) -> Home {
  if not access.day(db, user, key).is_finished { fail calls.invalid("That day isn't finished.") }
  check_has_come(key.0, today)
  access.listed_home(db, user, key, home_id)
}

// Ends the day. `seen` has the ids of the homes that weren't connected, and each needs to be
// explained.
export mutation finish(
  user: User,
  edit db: State,
  edit tx: Tx,
  date: Date,
  building_id: Text,
  seen: Seen<List<Text>>,
  explanations: Map<Text, Explanation>,
) {
  key = (date, building_id)
  (day, today) = (access.day(db, user, key), calendar.today(db, tx.now))
  check_has_come(date, today)
  if day.is_finished { fail calls.invalid("That day has already been finished.") }

  missed = home_table.booked_on(db.homes, key)
  seen.check_unchanged(missed)
  misses =
    missed.map(id => (id, miss_of(db, user, id, date, explanations.get(id) else Explanation {})))
  db.days.put(key, Day { ..day, is_finished: true, final_list: db.homes_on(key) })
  home_table.record_misses(edit db.homes, misses, today)
  for (id, miss) in misses { notices.tell_resident(db, edit tx, id, :missed(miss)) }
}

fn miss_of(db: State, user: User, home_id: Str, date: Date, given: Explanation) -> Miss {
  claim if succeeds {
    result.date == date and (result.reason is not :not_ready or not result.remark.is_blank())
  }

  apartment = access.household(db, user, home_id).apartment
  reason = given.reason else fail needs_reason(apartment)
  remark = Remark.of(given.remark)
    else fail calls.invalid("Keep the remark for apartment {apartment} to 200 characters.")
  if reason is :not_ready and remark.is_blank() {
    fail calls.invalid("Add a remark that says what apartment {apartment} has to do.")
  }

  Miss { date, reason, remark }
}

fn needs_reason(apartment: Str) -> CallError {
  calls.invalid("Say why apartment {apartment} wasn't connected.")
}

fn check_has_come(date: Date, today: Date) {
  if date > today { fail calls.invalid("That day hasn't come yet.") }
}
