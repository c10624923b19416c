// The dates on which a crew can come.
import time { Date }
import tzdata
import zone
import ./home_table { has_nobody_connected, is_anyone_connected }
import ./model { DayKey, Schedule, Weekday }
import ./state { State }

pub table Closure | message: Str {
  past            | "That date has passed."
  too_soon        | "That date is too soon for the crew."
  too_far         | "That date isn't open yet."
  not_working     | "The crew doesn't work on that date."
  crews_busy      | "Every crew is booked elsewhere on that date."
}

// The date in the neighborhood, which may not be the server's or the browser's.
pub fn today(db: State, now: Moment) -> Date {
  local_zone = tzdata.load(db.schedule.time_zone) else panic("only a known time zone is saved")
  local_zone.to_local(now).date
}

pub fn days_after(date: Date, days: Int) -> Date {
  date.plus_days(days) else panic("the calendar never reaches the year 10000")
}

pub fn last_open_date(db: State, today: Date) -> Date {
  days_after(today, db.schedule.weeks_ahead * 7)
}

// Gives a date as "Monday, March 8".
pub fn in_words(date: Date) -> Text { zone.format("%A, %B %-d", date.start_of_day()) }

// Returns why no crew can come on a date, or none if one can.
pub fn closure(db: State, today: Date, date: Date) -> Closure? {
  claim if result is none { date > today }

  if date < today { return :past }
  if date == today or date < days_after(today, db.schedule.notice_days) { return :too_soon }
  if date > last_open_date(db, today) { return :too_far }
  if not is_working(db, date) { return :not_working }
  none
}

pub spec fn is_open(db: State, day: DayKey, today: Date) -> Bool {
  Schedule { weekdays, notice_days, weeks_ahead, crews, .. } = db.schedule
  notice_days <= time.days_between(today, day.0) <= 7 * weeks_ahead
    and weekdays.any(it => Int(it) + 1 == day.0.weekday())
    and db.days_off.row(day.0) is none
    and match db.days.row(day) {
      some(confirmed) => not confirmed.is_finished and has_nobody_connected(db.homes, day)
      none => db.days.count_in(:under(day.0)) < crews
    }
}

// The same as `closure` for one building, which also needs a crew that isn't somewhere else.
pub fn closure_at(db: State, building_id: Str, today: Date, date: Date) -> Closure? {
  claim (result is none) == is_open(db, (date, Text(building_id)), today)

  if closure(db, today, date) is some(closed) { return closed }
  match db.days.get((date, building_id)) {
    // A new time zone can make yesterday come again.
    some(day) if day.is_finished or is_anyone_connected(db.homes, (date, building_id)) => :past
    none if db.days.count_under(date) >= db.schedule.crews => :crews_busy
    else => none
  }
}

pub fn open_dates(db: State, building_id: Str, today: Date) -> List<Date> {
  claim every date: Date {
    result.has(date) == is_open(db, (date, Text(building_id)), today)
  }

  in_view = today.through(last_open_date(db, today))
  in_view.filter(date => closure_at(db, building_id, today, date) is none)
}

fn is_working(db: State, date: Date) -> Bool {
  db.schedule.weekdays.has(Weekday.all[date.weekday() - 1]) and not db.days_off.has(date)
}
