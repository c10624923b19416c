// The dates on which a crew can come.
import time { Date }
import tzdata
import ./model { Weekday }
import ./state { State }

pub table Closure | message: Str {
  past            | "That date has passed."
  too_soon        | "That date is too soon for the crew."
  too_far         | "That date isn't open yet."
  not_working     | "The crew doesn't work on that date."
}

// The date in the neighborhood, which may not be the server's or the browser's.
pub fn today(db: State, now: Moment) -> Date {
  zone = tzdata.load(db.schedule.time_zone) else panic("only a known time zone is saved")
  zone.to_local(now).date
}

pub fn days_after(date: Date, days: Int) -> Date {
  date.plus_days(days) else panic("the calendar never reaches the year 10000")
}

// Returns why no crew can come on a date, or none if one can.
pub fn closure(db: State, today: Date, date: Date) -> Closure? {
  claim if result is none { date > today }

  if date < today { return :past }
  days_away = time.days_between(today, date)
  if date == today or days_away < db.schedule.notice_days { return :too_soon }
  if days_away > db.schedule.weeks_ahead * 7 { return :too_far }
  if not is_working(db, date) { return :not_working }
  none
}

fn is_working(db: State, date: Date) -> Bool {
  db.schedule.weekdays.has(Weekday.all[date.weekday() - 1]) and not db.days_off.has(date)
}
