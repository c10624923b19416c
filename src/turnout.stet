// Finds the homes that can do a day, and books the ones that src/queue.stet chooses. The claims
// here carry that choice's guarantees over to the saved rows.
import time { Date }
import ./home_table { Homes, is_available, is_booked, with_status }
import ./model { DayKey, Home, Limits }
import ./possible_days { served_of }
import ./queue { Place }

// The homes of one building that can be home on one date.
pub data Turnout { available: List<Place>, booked: List<Place> }

fn place_of(row: (Text, Home)) -> Place {
  Place { home_id: row.0, waiting_since: row.1.waiting_since }
}

spec fn home_at(homes: Homes, place: Place) -> Home? {
  if homes.row(place.home_id)?.waiting_since == place.waiting_since {
    homes.row(place.home_id)
  } else {
    none
  }
}

pub fn Turnout.new(homes: Homes, day: DayKey) -> Turnout {
  claim result.booked.size == homes.rows_with(it => it.booked, day).size()
  claim result.available.size
    == home_table.in_building(homes, day.1).count(((_, home)) => is_available(home, day))

  claim every place in result.booked {
    home_at(homes, place) is some(home) and is_booked(home, day)
  }

  claim every place in result.available {
    home_at(homes, place) is some(home) and is_available(home, day)
  }

  claim every id: Text {
    if homes.row(id) is some(home) and is_available(home, day) {
      result.available.has(place_of((id, home)))
    }
  }

  claim every id: Text {
    if homes.row(id) is some(home) and is_booked(home, day) {
      result.booked.has(place_of((id, home)))
    }
  }

  in_building = home_table.in_building(homes, day.1)
  waiting = in_building.filter(((_, home)) => home.status is :waiting and home.dates.has(day.0))
  Turnout {
    available: waiting.map(place_of),
    booked: homes.all_with_key(it => it.booked, day).to_list().map(place_of),
  }
}

// Returns the ids of the homes that it booked.
pub fn book_first_in_line(
  edit homes: Homes,
  day: DayKey,
  limits: Limits,
  today: Date,
) -> List<Text> {
  claim result.size == served_of(Turnout(old homes, day), limits, today)
  claim every id in result {
    (old homes).row(id) is some(home) and is_available(home, day)
  }

  claim every id: Text {
    identical(homes.row(id), with_status((old homes).row(id), :booked(day.0), result.has(id)))
  }

  claim result.is_empty() or homes.rows_with(it => it.booked, day).size() <= limits.max_homes
  claim if not result.is_empty() and has_nobody_overdue(homes, day, limits, today) {
    homes.rows_with(it => it.booked, day).size() >= limits.min_homes
  }

  claim are_first_in_line(old homes, result, day)

  Turnout { available, booked } = Turnout(homes, day)
  chosen = queue.choose(available, booked, limits, today)
  ids = chosen.map(it => it.home_id)
  prove every place in chosen { ids.has(place.home_id) }
  prove every id in ids {
    homes.row(id) is some(home) and chosen.has(place_of((id, home)))
  }

  prove are_first_in_line(homes, ids, day)

  home_table.book(edit homes, ids, day)
  prove every place in chosen { home_at(homes, place) is some(home) and is_booked(home, day) }
  prove every place in booked { home_at(homes, place) is some(home) and is_booked(home, day) }
  ids
}

pub spec fn has_nobody_overdue(homes: Homes, day: DayKey, limits: Limits, today: Date) -> Bool {
  every id: Text {
    if homes.row(id) is some(home) and is_booked(home, day) {
      time.days_between(home.waiting_since, today) <= limits.max_wait_days
    }
  }
}

pub spec fn are_first_in_line(homes: Homes, ids: [Text], day: DayKey) -> Bool {
  every id in ids {
    every other_id: Text {
      if homes.row(id) is some(home)
          and homes.row(other_id) is some(other)
          and is_available(other, day) {
        ids.has(other_id)
          or home.waiting_since < other.waiting_since
          or (home.waiting_since == other.waiting_since and id < other_id)
      }
    }
  }
}
