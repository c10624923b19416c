// Decides which homes a day serves. These functions work on plain values, and know nothing of the
// store or of who is asking.
import time { Date }
import ./model { Limits }

// A home's place in line. Ids sort in the order that homes were added, which settles a tie.
pub data Place { waiting_since: Date, home_id: Text }

// A wait as it's shown.
pub type DaysWaited = Int where it >= 0

// A wait can begin after today, if the time zone has since moved west. Two waits of 0 days may then
// differ, so put them in order by their dates.
pub fn days_waited(waiting_since: Date, today: Date) -> DaysWaited {
  max(0, time.days_between(waiting_since, today))
}

pub fn is_overdue(waiting_since: Date, limits: Limits, today: Date) -> Bool {
  claim result == (time.days_between(waiting_since, today) >= limits.max_wait_days + 1)

  time.days_between(waiting_since, today) > limits.max_wait_days
}

pub fn is_worth_a_trip(homes: [Place], limits: Limits, today: Date) -> Bool {
  homes.size >= limits.min_homes or homes.any(it => is_overdue(it.waiting_since, limits, today))
}

pub fn is_ahead(one: Place, other: Place) -> Bool {
  (one.waiting_since, one.home_id[..]) < (other.waiting_since, other.home_id[..])
}

pub fn longest_waiting_first(places: [Place]) -> List<Place> {
  places.sorted_by(it => (it.waiting_since, it.home_id[..]))
}

// Returns the homes to book for a day, out of those that are waiting and can be home. `booked` has
// any that the day already holds. It returns none of them if the day wouldn't be worth a trip.
pub fn choose(available: [Place], booked: [Place], limits: Limits, today: Date) -> List<Place> {
  spec room = max(0, limits.max_homes - booked.size)
  claim result.size <= room
  claim every chosen in result { available.has(chosen) }

  // A day needs the minimum, unless one of its homes has passed the maximum wait.
  claim result.is_empty()
    or booked.size + result.size >= limits.min_homes
    or any it in booked { is_overdue(it.waiting_since, limits, today) }
    or any it in result { is_overdue(it.waiting_since, limits, today) }

  // Nobody is left out in favor of a home that has waited less, or as long but was added later.
  claim every chosen in result {
    every other in available {
      result.has(other)
        or chosen.waiting_since < other.waiting_since
        or (chosen.waiting_since == other.waiting_since and chosen.home_id < other.home_id)
    }
  }

  // Enough neighbors always get a day, and it's filled as far as it can be.
  claim if booked.size + available.size >= limits.min_homes {
    result.size == min(room, available.size)
  }

  // A home that has waited too long is never held back for lack of neighbors.
  claim if any it in available { is_overdue(it.waiting_since, limits, today) } {
    result.size == min(room, available.size)
  }

  var first_in_line = longest_waiting_first(available)
  first_in_line.truncate(max(0, limits.max_homes - booked.size))
  if is_worth_a_trip(booked + first_in_line, limits, today) { first_in_line } else { [] }
}
