// What makes a day possible, and what makes one better than another. Only claims use these, and
// they don't call the code that chooses a day's homes or ranks the days.
import time { Date }
import ./calendar
import ./model { DayKey, Limits }
import ./ranking { Prospect }
import ./state { State }
import ./turnout { Turnout }

// How many waiting homes a day would serve. A day is possible if that's any at all.
pub spec fn homes_served(db: State, day: DayKey, today: Date) -> Int {
  opaque
  building = db.buildings.row(day.1) else return 0
  if not calendar.is_open(db, day, today) { return 0 }
  served_of(Turnout(db.homes, day), building.limits, today)
}

pub spec fn served_of(turnout: Turnout, limits: Limits, today: Date) -> Int {
  Turnout { available, booked } = turnout
  is_worth_it = booked.size + available.size >= limits.min_homes
    or booked.any(it => time.days_between(it.waiting_since, today) > limits.max_wait_days)
    or available.any(it => time.days_between(it.waiting_since, today) > limits.max_wait_days)
  if is_worth_it { min(available.size, max(0, limits.max_homes - booked.size)) } else { 0 }
}

pub spec fn has_longest_wait(shown: Prospect, turnout: Turnout, today: Date) -> Bool {
  turnout.available.all(it => it.waiting_since >= shown.waiting_since)
    and turnout.available.any(it => it.waiting_since == shown.waiting_since)
    and shown.longest_wait == max(0, time.days_between(shown.waiting_since, today))
}

pub spec fn is_as_shown(shown: Prospect, db: State, today: Date) -> Bool {
  opaque
  day = (shown.date, shown.building_id)
  shown.homes > 0
    and shown.homes == homes_served(db, day, today)
    and has_longest_wait(shown, Turnout(db.homes, day), today)
}

pub spec fn offers(prospects: [Prospect], day: DayKey, homes: Int) -> Bool {
  any it in prospects {
    it.date == day.0 and it.building_id == day.1 and it.homes == homes and it.homes_short == 0
  }
}

pub spec fn is_no_worse(one: Prospect, other: Prospect) -> Bool {
  if one.homes != other.homes { return one.homes > other.homes }
  if one.waiting_since != other.waiting_since { return one.waiting_since < other.waiting_since }
  one.date <= other.date
}
