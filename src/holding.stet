// What a miss, a hold and a release do to a home. These functions work on plain values.
import time { Date }
import ./calendar
import ./model { Hold, Home, Miss }

pub fn held(home: Home, hold: Hold) -> Home { Home { ..home, status: :held(hold), was_held: true } }

pub fn missed(take home: Home, miss: Miss, today: Date) -> Home {
  home.misses.push(miss)
  home.misses.sort_by(it => it.date)
  if miss.reason is :nobody_home { home.absences.push(miss.date) }
  needs_hold = match miss.reason {
    :out_of_time => false
    :nobody_home => home.absences.size >= 2
    :not_ready => true
  }

  if not needs_hold { return Home { ..home, status: :waiting } }
  held(home, Hold { since: today, reason: miss.reason, remark: miss.remark })
}

// Puts a home back in line, without the days that it was held.
pub fn released(home: Home, today: Date) -> Home {
  days_held = time.days_between(home.waited_until(today), today)
  Home {
    ..home,
    status: :waiting,
    waiting_since: calendar.days_after(home.waiting_since, days_held),
    absences: [],
  }
}

// Takes back a miss, and ends any hold. That isn't a release, so any other absence still counts.
pub fn connected_after_all(home: Home, date: Date, today: Date) -> Home {
  Home {
    ..released(home, today),
    status: :connected(date),
    misses: home.misses.filter(it => it.date != date),
    absences: home.absences.filter(it => it != date),
  }
}
