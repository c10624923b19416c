// How a home goes on hold, and comes off it. These functions work on plain values.
import time { Date }
import ./calendar
import ./model { Hold, Home }

pub fn held(home: Home, hold: Hold) -> Home { Home { ..home, status: :held(hold), was_held: true } }

// Puts a home back in line, without the days that it was held.
pub fn released(home: Home, today: Date) -> Home {
  days_held = time.days_between(home.waited_until(today), today)
  Home {
    ..home,
    status: :waiting,
    waiting_since: calendar.days_after(home.waiting_since, days_held),
  }
}
