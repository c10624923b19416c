// The tests that `State.rules` makes of withdrawals. A booked date has to be ticked, and these keep
// a withdrawn date from being ticked by anything but a later answer.
import time { Date }
import ./booking_rules
import ./home_rules
import ./model { Answer, Home }
import ./state { State }

// As in `bookings_are_ticked`, this lets off a home that was already wrong, and none is.
pub fn are_not_ticked(before: State, after: State) -> Bool {
  after.homes.all_changes(before.homes, (_, old_home, new_home) => {
    has_withdrawn_tick(old_home) or not has_withdrawn_tick(new_home)
  })
}

pub fn has_withdrawn_tick(row: Home?) -> Bool {
  home = row else return false
  home.answers.any(answer => {
    not answer.is_ticked and home.dates.has(answer.date) and not has_later_tick(home, answer)
  })
}

// A withdrawal stays with its home, and also follows its resident to a home that's handed over.
pub fn are_remembered(before: State, after: State, today: Date) -> Bool {
  after.homes.all_changes(before.homes, (_, old_home, new_home) => {
    previous = old_home else return true
    home = new_home else return is_passed_on(before, after, previous, today)
    remembers(home, previous, before.answers_given, today)
  })
}

fn is_passed_on(before: State, after: State, removed: Home, today: Date) -> Bool {
  resident_id = removed.resident_id else return true
  (id, home) = after.homes.find(it => it.resident, resident_id) else return true
  before.homes.get(id)?.resident_id == resident_id
    or remembers(home, removed, before.answers_given, today)
}

// A withdrawal may only go once its date has passed, or for an answer that's given in this change.
fn remembers(home: Home, previous: Home, answers_before: Int, today: Date) -> Bool {
  previous.answers.all(answer => {
    answer.is_ticked
      or answer.date < today
      or home.answers.has(answer)
      or home.answers.any(it => it.date == answer.date and it.number > answers_before)
  })
}

// Whether a change withdraws a date, by an answer that it gives or by one that it hands over.
pub fn withdraws(previous: Home, home: Home, date: Date, answers_before: Int, today: Date) -> Bool {
  if date < today or home.dates.has(date) { return false }

  // No answer is saved so far ahead, and no schedule opens such a date for booking.
  if time.days_between(today, date) > 13 * 7 { return true }
  home.answers.any(answer => {
    answer.date == date
      and not answer.is_ticked
      and (answer.number > answers_before or not has_later_tick(previous, answer))
  })
}

pub fn count_before_approval(before: State, after: State) -> Bool {
  after.homes.all_changes(before.homes, (id, old_home, new_home) => {
    home = new_home else return true
    date = booking_rules.new_booking(old_home, home) else return true
    not is_withdrawn_by_registration(before, id, date)
  })
}

// A registration's withdrawals stop counting once the listed home has an account. So a change may
// only give it one if nobody else has a withdrawal that's unsettled.
pub fn outlast_other_approvals(before: State, after: State, today: Date) -> Bool {
  after.homes.all_changes(before.homes, (id, _, new_home) => {
    resident_id = new_home?.resident_id else return true
    not is_withdrawn_by_another(before, id, resident_id, today)
  })
}

// What stops an approval. Unlike `is_withdrawn_by_registration`, it leaves out the resident who is
// being approved, since the handover keeps their withdrawals. And it's given no date, so it tries
// each that the listed home has ticked and that hasn't passed.
pub fn is_withdrawn_by_another(db: State, listed_id: Str, resident_id: Str, today: Date) -> Bool {
  listed = db.homes.get(listed_id) else return false
  if listed.status is :pending or listed.resident_id is not none { return false }
  db.homes_in(listed.building_id).any(((id, other)) => {
    other.status is :pending
      and other.resident_id != resident_id
      and home_rules.apartment_of(db, id) == home_rules.apartment_of(db, listed_id)
      and listed.dates.any(date => date >= today and is_last_withdrawn(other, listed, date))
  })
}

// What stops a booking, which is a withdrawal of its one date by any registration at all. Only a
// home that has no account can turn out to be the registered household's.
pub fn is_withdrawn_by_registration(db: State, listed_id: Str, date: Date) -> Bool {
  listed = db.homes.get(listed_id) else return false
  listed.resident_id is none and db.homes_in(listed.building_id).any(((id, other)) => {
    other.status is :pending
      and is_last_withdrawn(other, listed, date)
      and home_rules.apartment_of(db, id) == home_rules.apartment_of(db, listed_id)
  })
}

// Whether the registered home has withdrawn the date, and neither home has ticked it since.
pub fn is_last_withdrawn(registered: Home, listed: Home, date: Date) -> Bool {
  registered.answers.any(answer => {
    answer.date == date
      and not answer.is_ticked
      and not has_later_tick(registered, answer)
      and not has_later_tick(listed, answer)
  })
}

fn has_later_tick(home: Home, answer: Answer) -> Bool {
  home.answers.any(it => it.date == answer.date and it.is_ticked and it.number > answer.number)
}
