// What a miss, a hold and a release do to a home. These functions work on plain values.
import time { Date }
import ./calendar
import ./model { Hold, Home, Miss, Status }

pub fn held(home: Home, hold: Hold) -> Home { Home { ..home, status: :held(hold), was_held: true } }

// What the proofs of `State.rules` need to know of a miss.
pub spec fn is_after_miss(home: Home, previous: Home, miss: Miss, today: Date) -> Bool {
  is_held =
    miss.reason is :not_ready or (miss.reason is :nobody_home and not previous.absences.is_empty())
  status: Status = if is_held {
    :held(Hold { since: today, reason: miss.reason, remark: miss.remark })
  } else {
    :waiting
  }

  identical(home, Home {
    ..previous,
    status,
    misses: home.misses,
    absences: home.absences,
    was_held: previous.was_held or is_held,
  })
    and every it: Miss {
      home.misses.has(it) == (it == miss or previous.misses.has(it))
    }
}

pub fn missed(previous: Home, miss: Miss, today: Date) -> Home {
  claim is_after_miss(result, previous, miss, today)

  var home = previous
  home.misses.push(miss)
  home.misses.sort_by(it => it.date)
  if miss.reason is :nobody_home { home.absences.push(miss.date) }
  needs_hold = match miss.reason {
    :out_of_time => false
    :nobody_home => home.absences.size >= 2
    :not_ready => true
  }

  if not needs_hold { return Home { ..home, status: :waiting } }
  held(home, Hold { since: today, reason: miss.reason, remark: miss.remark })
}

// Puts a home back in line, without the days that it was held.
pub fn released(home: Home, today: Date) -> Home {
  days_held = time.days_between(home.waited_until(today), today)
  Home {
    ..home,
    status: :waiting,
    waiting_since: calendar.days_after(home.waiting_since, days_held),
    absences: [],
  }
}

// Takes back a miss, and ends any hold. That isn't a release, so any other absence still counts.
pub fn connected_after_all(home: Home, date: Date, today: Date) -> Home {
  Home {
    ..released(home, today),
    status: :connected(date),
    misses: home.misses.filter(it => it.date != date),
    absences: home.absences.filter(it => it != date),
  }
}
