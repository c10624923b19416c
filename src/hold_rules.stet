// The tests that `State.rules` makes of misses and holds. None calls src/holding.stet, so one slip
// can't change both.
import time { Date }
import ./model { Hold, Home }
import ./state { State }

fn hold_of(home: Home?) -> Hold? {
  if home is some(saved) and saved.status is :held(hold) { hold } else { none }
}

// Returns the date of the visit, if a change finishes a day without a home that was booked for it,
// or undoes a home's mark on a finished day.
fn new_miss(before: State, after: State, old_home: Home?, new_home: Home?) -> Date? {
  (previous, home) = (try old_home, try new_home)
  key = (try previous.visit(), previous.building_id)
  if home.visit() is not none or after.days.get(key)?.is_finished != true { return none }
  if previous.status is :connected(_) or before.days.get(key)?.is_finished == false {
    key.0
  } else {
    none
  }
}

pub fn keeps_histories(before: State, after: State) -> Bool {
  after.homes.all_changes(before.homes, (_, old_home, new_home) => {
    home = new_home else return true
    previous = old_home else return home.misses.is_empty()
    missed_on = new_miss(before, after, old_home, new_home)
    previous.misses.all(miss => home.misses.has(miss) or home.status == :connected(miss.date))
      and home.misses.all(miss => previous.misses.has(miss) or missed_on == miss.date)
  })
}

pub fn misses_act_by_their_reasons(before: State, after: State) -> Bool {
  after.homes.all_changes(before.homes, (_, old_home, new_home) => {
    previous = old_home else return true
    home = new_home else return true
    date = new_miss(before, after, old_home, new_home) else return true
    home.misses.any(miss => {
      miss.date == date and match miss.reason {
        :out_of_time => home.status is :waiting
        :nobody_home if previous.absences.is_empty() => home.status is :waiting
        :nobody_home => home.status is :held(_)
        :not_ready => home.status is :held(_) and not miss.remark.is_blank()
      }
    })
  })
}

// Anyone else may only make a request, if there's none already, or report a miss.
pub fn leaves_holds_alone(before: State, after: State) -> Bool {
  after.homes.all_changes(before.homes, (_, old_home, new_home) => {
    if hold_of(old_home) is some(earlier)
        and hold_of(new_home) is some(hold)
        and earlier.request is not :asked(_)
        and hold.request is :asked(_) {
      return hold == Hold { ..earlier, request: hold.request }
    }

    hold_of(old_home) == hold_of(new_home)
      or new_miss(before, after, old_home, new_home) is not none
  })
}

pub fn holds_waiting_or_missed_homes(before: State, after: State, today: Date) -> Bool {
  after.homes.all_changes(before.homes, (_, old_home, new_home) => {
    hold = hold_of(new_home) else return true
    if hold_of(old_home) is some(earlier) { return hold.since == earlier.since }
    hold.since == today
      and (old_home?.status == :waiting or new_miss(before, after, old_home, new_home) is not none)
  })
}

// This covers the change that begins a hold, the one that ends it, and each in between.
pub fn waits_stand_still(before: State, after: State, today: Date) -> Bool {
  after.homes.all_changes(before.homes, (_, old_home, new_home) => {
    previous = old_home else return true
    home = new_home else return true
    if hold_of(previous) is none and hold_of(home) is none { return true }
    wait_of(previous, today) == wait_of(home, today)
  })
}

fn wait_of(home: Home, today: Date) -> Int {
  time.days_between(home.waiting_since, hold_of(home)?.since else today)
}
