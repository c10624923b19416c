// The dates that a household ticks, and what each of those still needs.
import calls
import time { Date }
import server/backend { Tx, User }
import ./access { Neighbors }
import ./calendar { Closure }
import ./model { Answer, DayKey, Home, Limits }
import ./notices
import ./queue
import ./state { State }
import ./withdrawal_rules { has_withdrawn_tick }

pub type Outlook =
  | closed(Closure)
  | uncounted                   // This home isn't approved, is held, or is booked for another date.
  | needs(more_neighbors: Int)  // That's as well as this home.
  | needs_this_home
  | enough
  | has_room  // A day is confirmed with enough homes, and can take more.
  | full
  | booked

pub data DateChoice {
  key date: Date,
  is_ticked: Bool,
  may_change: Bool,
  neighbors: Int,
  outlook: Outlook,
}

// Gives whole weeks, from this one to the last that has a date to tick or withdraw.
pub fn choices(db: State, home: Home, neighbors: Neighbors, today: Date) -> List<DateChoice> {
  claim result.map(it => it.date) == dates_to_show(db, home, today)
  claim every date: Date {
    if has_to_show(db, home, today, date) {
      any choice in result { choice.date == date }
    }
  }

  dates_to_show(db, home, today).map(date => choice_of(db, home, neighbors, today, date))
}

spec fn has_to_show(db: State, home: Home, today: Date, date: Date) -> Bool {
  days_ahead = time.days_between(today, date)
  days_ahead >= 0 and (days_ahead <= 7 * db.schedule.weeks_ahead or home.dates.has(date))
}

pub fn dates_to_show(db: State, home: Home, today: Date) -> List<Date> {
  claim every date: Date {
    if has_to_show(db, home, today, date) { result.has(date) }
  }

  horizon = calendar.last_open_date(db, today)
  last = max(horizon, home.dates.max() else horizon)
  today.monday().through(calendar.days_after(last.monday(), 6))
}

fn choice_of(db: State, home: Home, neighbors: Neighbors, today: Date, date: Date) -> DateChoice {
  (is_ticked, count) = (home.dates.has(date), neighbors.home_on(date))
  outlook = outlook_of(db, home, count, neighbors.booked_on(date), today, date)
  DateChoice {
    date,
    is_ticked,
    may_change: refusal(db, home, today, date, not is_ticked) is none,
    neighbors: if outlook is :closed(_) { 0 } else { count },
    outlook,
  }
}

// This leaves out whether a neighbor is overdue, and so also a confirmed day that's below the
// minimum. Either would show that the longest-waiting household will be home on that date.
fn outlook_of(
  db: State,
  home: Home,
  neighbors: Int,
  booked: Int,
  today: Date,
  date: Date,
) -> Outlook {
  if home.status == :booked(date) { return :booked }
  if closure_for(db, home, today, date) is some(closure) { return :closed(closure) }
  if home.status is not :waiting { return :uncounted }

  limits = db.building_of(home).limits
  if booked >= limits.max_homes { return :full }
  if booked >= limits.min_homes { return :has_room }

  missing = limits.min_homes - neighbors
  if missing > 1 and not queue.is_overdue(home.waiting_since, limits, today) {
    return :needs(missing - 1)
  }

  if missing <= 0 or home.dates.has(date) { :enough } else { :needs_this_home }
}

// Returns why a date can't be ticked or withdrawn, or none if it can.
fn refusal(db: State, home: Home, today: Date, date: Date, is_ticked: Bool) -> Text? {
  if home.status is :connected(_) { return "This home is already connected." }
  if not is_ticked and date >= today { return none }
  (try closure_for(db, home, today, date)).message
}

// Anyone can register a home in any building. If one that isn't approved were told that the crew is
// busy, a stranger could find out which building has a day, and when.
fn closure_for(db: State, home: Home, today: Date, date: Date) -> Closure? {
  if home.status is :pending { return calendar.closure(db, today, date) }
  calendar.closure_at(db, home.building_id, today, date)
}

// No schedule opens a date this far ahead, so there's no tick for a withdrawal to overrule. Saving
// such withdrawals would let a caller grow their row without limit.
const most_days_ahead = 91

export mutation set(
  user: User,
  edit db: State,
  edit tx: Tx,
  home_id: Text,
  date: Date,
  is_ticked: Bool,
) {
  // Whatever else has happened, a withdrawal that's accepted leaves no tick and no booking.
  claim if succeeds and not is_ticked {
    db.homes.row(home_id) is some(saved)
      and not saved.dates.has(date)
      and saved.status != :booked(date)
  }

  // The answer is saved as it was given, as the latest of all.
  claim if succeeds and time.days_between(calendar.today(old db, (old tx).now), date) <= 13 * 7 {
    db.answers_given > (old db).answers_given
      and db.homes.row(home_id) is some(saved)
      and saved.answers.has(Answer { date, is_ticked, number: db.answers_given })
  }

  // A resident can withdraw any date up to the day itself, unless their home is connected.
  claim if (old db).homes.row(home_id) is some(own)
      and own.resident_id == user.id
      and not is_ticked {
    succeeds == (own.status is not :connected(_) and date >= calendar.today(old db, (old tx).now))
  }

  today = calendar.today(db, tx.now)
  var home = access.home(db, user, home_id)
  if refusal(db, home, today, date, is_ticked) is some(reason) { fail calls.invalid(reason) }

  record(edit home, db.new_answer(date, is_ticked), today)
  if not is_ticked and home.status == :booked(date) {
    home.status = :waiting
    notices.tell_resident(db, edit tx, home_id, :withdrawn(date))
    notices.tell_of_withdrawal(db, edit tx, (date, home.building_id))
  }

  db.homes.put(home_id, home)
}

// This also drops the dates that have passed, apart from one that still waits for its report.
fn record(edit home: Home, answer: Answer, today: Date) {
  claim has_withdrawn_tick(old home) or not has_withdrawn_tick(home)

  date = answer.date
  home.dates.retain(other => other != date and (other >= today or home.status == :booked(other)))
  if answer.is_ticked { home.dates.push(date) }
  if answer.is_ticked or time.days_between(today, date) <= most_days_ahead {
    home.answers.retain(it => it.date != date and it.date >= today)
    home.answers.push(answer)
  }
}
