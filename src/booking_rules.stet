// The tests that `State.rules` makes of bookings. None calls the code that chooses a day's homes,
// so one slip can't change both.
import time { Date }
import ./home_table
import ./model { DayKey, Home, Limits }
import ./state { State }
import ./turnout
import ./withdrawal_rules

// Returns the date that a change books a home for, if it does.
pub fn new_booking(old_home: Home?, home: Home) -> Date? {
  if home.status is :booked(date) and old_home?.visit() != date { date } else { none }
}

pub fn books_nobody(before: State, after: State) -> Bool {
  after.homes.all_changes(before.homes, (_, old_home, new_home) => {
    home = new_home else return true
    new_booking(old_home, home) is none
  })
    and after.days.all_changes(before.days, (_, old_day, new_day) => {
      old_day is not none and new_day is not none
    })
}

pub fn books_waiting_homes_ahead(before: State, after: State, today: Date) -> Bool {
  after.homes.all_changes(before.homes, (_, old_home, new_home) => {
    home = new_home else return true
    date = new_booking(old_home, home) else return true
    (old_home?.status == :waiting or new_move(old_home, new_home) is not none) and date > today
  })
}

// Returns the old day and the new one, if a change takes a home straight from one to the other.
fn new_move(old_home: Home?, new_home: Home?) -> (DayKey, DayKey)? {
  (previous, home) = (try old_home, try new_home)
  :booked(date) = previous.status else return none
  ((date, previous.building_id), (try new_booking(previous, home), home.building_id))
}

// A change that moves one home changes nothing but the date of each home that it touches. None is
// left behind, since `bookings_have_days` keeps a day from going while a home is booked for it.
pub fn moves_whole_days(before: State, after: State) -> Bool {
  after.homes.all_changes(before.homes, (_, old_home, new_home) => {
    (day, new_day) = new_move(old_home, new_home) else return true
    before.days.has(day)
      and not after.days.has(day)
      and not before.days.has(new_day)
      and after.homes.all_changes(before.homes, (_, old_other, new_other) => {
        other = old_other else return false
        other.building_id == day.1
          and other.status == :booked(day.0)
          and new_other == Home { ..other, status: :booked(new_day.0) }
      })
  })
}

pub fn meets_minimum(before: State, after: State, today: Date) -> Bool {
  after.homes.all_changes(before.homes, (_, old_home, new_home) => {
    home = new_home else return true
    day = (new_booking(old_home, home) else return true, home.building_id)
    limits = after.buildings.get(home.building_id)?.limits else return false
    after.homes.count_by(it => it.booked, day) >= limits.min_homes
      or has_overdue_home(after, day, limits, today)
  })
}

fn has_overdue_home(db: State, day: DayKey, limits: Limits, today: Date) -> Bool {
  claim result or turnout.has_nobody_overdue(db.homes, day, limits, today)

  booked = db.homes.all_with_key(it => it.booked, day).values()
  booked.any(home => time.days_between(home.waiting_since, today) > limits.max_wait_days)
}

// The count leaves out homes that have been connected, so a day that has one takes no more.
pub fn is_within_maximum(before: State, after: State) -> Bool {
  after.homes.all_changes(before.homes, (_, old_home, new_home) => {
    home = new_home else return true
    day = (new_booking(old_home, home) else return true, home.building_id)
    limits = after.buildings.get(home.building_id)?.limits else return false
    after.homes.count_by(it => it.booked, day) <= limits.max_homes
      and not (before.days.has(day) and home_table.is_anyone_connected(before.homes, day))
  })
}

// Ids sort in the order that homes were added, so they settle a tie.
pub fn skips_nobody(before: State, after: State) -> Bool {
  after.homes.all_changes(before.homes, (id, old_home, new_home) => {
    home = new_home else return true
    date = new_booking(old_home, home) else return true
    neighbors = after.homes.all_with_key(it => it.building, home.building_id).to_list()
    not neighbors.any(((other_id, other)) => {
      is_ahead = other.waiting_since < home.waiting_since
        or (other.waiting_since == home.waiting_since and other_id < id)
      is_ahead and other.status is :waiting and other.dates.has(date)
    })
  })
}

pub fn has_enough_crews(before: State, after: State) -> Bool {
  after.days.all_changes(before.days, (key, old_day, new_day) => {
    old_day is not none or new_day is none or after.days.count_under(key.0) <= after.schedule.crews
  })
}

pub fn leaves_days_their_crews(before: State, after: State, today: Date) -> Bool {
  State { schedule, days, days_off, .. } = after
  days_off.all_changes(
    before.days_off,
    (date, _, reason) => reason is none or days.count_under(date) == 0,
  )
    and (schedule.crews >= before.schedule.crews
      or days.all().from(today).keys().all(key => days.count_under(key.0) <= schedule.crews))
}

// As in `bookings_are_ticked`, this lets off a home that was already wrong, and none is.
pub fn bookings_last(before: State, after: State, today: Date) -> Bool {
  after.homes.all_changes(before.homes, (_, old_home, new_home) => {
    previous = old_home else return true
    :booked(date) = previous.status else return true
    if is_booked_unticked(old_home) or is_stranded(before, old_home) { return true }

    home = new_home else return false
    if home.building_id == previous.building_id and home.visit() == date { return true }
    day = after.days.get((date, previous.building_id)) else return true  // It's off or moved.
    if day.is_finished { return date <= today }
    withdrawal_rules.withdraws(previous, home, date, before.answers_given, today)
  })
}

pub fn reports_nothing(before: State, after: State) -> Bool {
  after.days.all_changes(before.days, (_, _, _) => false)
    and after.homes.all_changes(before.homes, (_, old_home, new_home) => {
      connection_date(old_home) == connection_date(new_home)
    })
}

pub fn connects_listed_homes(before: State, after: State, today: Date) -> Bool {
  after.homes.all_changes(before.homes, (id, old_home, new_home) => {
    date = connection_date(new_home) else return true
    if connection_date(old_home) == date { return true }
    previous = old_home else return false
    day = before.days.get((date, previous.building_id)) else return false
    date <= today and (previous.status == :booked(date) or day.final_list.has(id))
  })
}

// Until a day is finished, only its connected homes show that the crew came.
pub fn keeps_worked_days(before: State, after: State) -> Bool {
  after.days.all_changes(before.days, (key, old_day, new_day) => {
    day = old_day else return true
    if day.is_finished { return new_day?.is_finished == true }
    new_day is not none or not home_table.is_anyone_connected(before.homes, key)
  })
    and after.homes.all_changes(before.homes, (_, old_home, new_home) => {
      previous = old_home else return true
      date = connection_date(previous) else return true
      new_home is not none or not is_on(before, (date, previous.building_id))
    })
}

fn connection_date(home: Home?) -> Date? {
  if home is some(saved) and saved.status is :connected(date) { date } else { none }
}

// A proof starts from any rows at all, so this lets off a home that was already wrong. None is,
// since a release tests every row as new.
pub fn bookings_are_ticked(before: State, after: State) -> Bool {
  after.homes.all_changes(before.homes, (_, old_home, new_home) => {
    is_booked_unticked(old_home) or not is_booked_unticked(new_home)
  })
}

fn is_booked_unticked(home: Home?) -> Bool {
  home is some(saved) and saved.status is :booked(date) and not saved.dates.has(date)
}

// This also lets off a home that was already wrong.
pub fn bookings_have_days(before: State, after: State) -> Bool {
  after.homes.all_changes(before.homes, (_, old_home, new_home) => {
    is_stranded(before, old_home) or not is_stranded(after, new_home)
  })
    and after.days.all_changes(before.days, (key, _, _) => {
      is_on(after, key) or after.homes.count_by(it => it.booked, key) == 0
    })
}

fn is_stranded(db: State, home: Home?) -> Bool {
  home is some(saved) and saved.status is :booked(date) and not is_on(db, (date, saved.building_id))
}

fn is_on(db: State, key: DayKey) -> Bool { db.days.get(key)?.is_finished == false }
