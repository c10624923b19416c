// The tests that `State.rules` makes of holds. None calls the code that holds or releases a home, so
// one slip can't change both.
import time { Date }
import ./model { Hold, Home }
import ./state { State }

fn hold_of(home: Home?) -> Hold? {
  if home is some(saved) and saved.status is :held(hold) { hold } else { none }
}

// Anyone else may only make a request, if there's none already.
pub fn leaves_holds_alone(before: State, after: State) -> Bool {
  after.homes.all_changes(before.homes, (_, old_home, new_home) => {
    if hold_of(old_home) is some(earlier) and hold_of(new_home) is some(hold) and earlier.request is not :asked(_) and hold.request is :asked(_) {
      return hold == Hold { ..earlier, request: hold.request }
    }

    hold_of(old_home) == hold_of(new_home)
  })
}

pub fn holds_waiting_homes(before: State, after: State, today: Date) -> Bool {
  after.homes.all_changes(before.homes, (_, old_home, new_home) => {
    hold = hold_of(new_home) else return true
    if hold_of(old_home) is some(earlier) { return hold.since == earlier.since }
    hold.since == today and old_home?.status == :waiting
  })
}

// This covers the change that begins a hold, the one that ends it, and each in between.
pub fn waits_stand_still(before: State, after: State, today: Date) -> Bool {
  after.homes.all_changes(before.homes, (_, old_home, new_home) => {
    previous = old_home else return true
    home = new_home else return true
    if hold_of(previous) is none and hold_of(home) is none { return true }
    wait_of(previous, today) == wait_of(home, today)
  })
}

fn wait_of(home: Home, today: Date) -> Int {
  time.days_between(home.waiting_since, hold_of(home)?.since else today)
}
