// Ranks the days that a coordinator could confirm.
import time { Date }
import server/backend { Now, Staff }
import ./calendar
import ./model { Building, DayKey, Limits }
import ./possible_days {
  has_longest_wait, homes_served, is_as_shown, is_no_worse, offers, served_of,
}
import ./queue
import ./roster { Totals }
import ./state { State }
import ./turnout { Turnout }

// This is a possible day if `homes_short` is 0. Otherwise it needs that many more homes.
pub data Prospect {
  date: Date,
  building_id: Text,
  building: Text,
  homes: Int,  // the waiting homes that it would serve
  overdue: Int,
  longest_wait: queue.DaysWaited,
  waiting_since: Date,  // when that wait began
  already_booked: Int,
  max_homes: Int,
  homes_short: Int,
}

pub data Plan { totals: Totals, ranked: List<Prospect>, possible_days: Int, nearly: List<Prospect> }

pub type ListSize = Int where 1 <= it <= 10_000

const most_near_misses = 6

// Plans for one building, or for all of them if `building_id` is "".
export query plan(_: Staff, now: Now, db: State, building_id: Text, limit: ListSize) -> Plan {
  spec this_day = calendar.today(db, now)

  // Each day that's ranked is possible, and has the right figures.
  claim if succeeds {
    every shown in result.ranked { is_as_shown(shown, db, this_day) }
  }

  claim if succeeds {
    every i in 1..result.ranked.size { is_no_worse(result.ranked[i - 1], result.ranked[i]) }
  }

  // A possible day is only left out if the list is full of days that serve at least as many homes.
  claim if succeeds {
    every day: DayKey {
      served = homes_served(db, day, this_day)
      if served > 0 and (building_id.is_empty() or building_id == day.1) {
        offers(result.ranked, day, served)
          or (result.ranked.size == limit
            and every shown in result.ranked { shown.homes >= served })
      }
    }
  }

  today = calendar.today(db, now)
  buildings =
    db.buildings.all().to_list().filter(((id, _)) => building_id.is_empty() or id == building_id)
  prospects = prospects_of(db, buildings, today)
  possible = prospects.filter(it => it.homes_short == 0)
  prove every day: DayKey {
    served = homes_served(db, day, today)
    if served > 0 and (building_id.is_empty() or building_id == day.1) {
      db.buildings.row(day.1) is some(building)
        and buildings.has((day.1, building))
        and offers(possible, day, served)
    }
  }

  Plan {
    totals: roster.totals_of(db, buildings.flat_map(((id, _)) => db.homes_in(id)), today),
    ranked: best(possible, limit),
    possible_days: possible.size,
    nearly: best(prospects.filter(it => it.homes_short > 0), most_near_misses),
  }
}

fn best(prospects: [Prospect], limit: ListSize) -> List<Prospect> {
  spec are_possible = every it in prospects { it.homes_short == 0 }
  claim every shown in result { prospects.has(shown) }
  claim if are_possible {
    every i in 1..result.size { is_no_worse(result[i - 1], result[i]) }
  }

  claim if are_possible {
    every other in prospects {
      result.has(other)
        or (result.size == limit and every shown in result { is_no_worse(shown, other) })
    }
  }

  var in_order = prospects.sorted_by(it => (it.homes_short, -it.homes, it.waiting_since, it.date))
  in_order.truncate(limit)
  in_order
}

fn prospects_of(db: State, buildings: [(Text, Building)], today: Date) -> List<Prospect> {
  proved require every (id, building) in buildings { db.buildings.row(id) == building }
  claim every shown in result { shown.homes_short != 0 or is_as_shown(shown, db, today) }
  claim every day: DayKey {
    served = homes_served(db, day, today)
    if served > 0
        and db.buildings.row(day.1) is some(building)
        and buildings.has((day.1, building)) {
      offers(result, day, served)
    }
  }

  buildings.flat_map(((id, building)) => prospects_in(db, id, building, today))
}

fn prospects_in(db: State, building_id: Text, building: Building, today: Date) -> List<Prospect> {
  proved require db.buildings.row(building_id) == building
  claim every shown in result { shown.homes_short != 0 or is_as_shown(shown, db, today) }
  claim every date: Date {
    served = homes_served(db, (date, building_id), today)
    if served > 0 { offers(result, (date, building_id), served) }
  }

  dates = calendar.open_dates(db, building_id, today)
  prove every date: Date {
    homes_served(db, (date, building_id), today) <= 0 or dates.has(date)
  }

  dates.filter_map(
    date => prospect(building_id, building, Turnout(db.homes, (date, building_id)), today, date)
  )
}

// Returns none if the day is full, or no waiting home has ticked it.
fn prospect(
  building_id: Str,
  building: Building,
  turnout: Turnout,
  today: Date,
  date: Date,
) -> Prospect? {
  spec due = served_of(turnout, building.limits, today)
  claim (due > 0) == (result?.homes_short == 0)
  claim if result is some(shown) { shown.date == date and shown.building_id == building_id }
  claim if result is some(shown) and due > 0 {
    shown.homes == due and has_longest_wait(shown, turnout, today)
  }

  claim if result is some(shown) and due == 0 {
    turnout.booked.size + turnout.available.size + shown.homes_short == building.limits.min_homes
  }

  (Turnout { available, booked }, limits) = (turnout, building.limits)
  if available.is_empty() or booked.size >= limits.max_homes { return none }

  chosen = queue.choose(available, booked, limits, today)
  served = if chosen.is_empty() { available } else { chosen }
  waiting_since = served.map(it => it.waiting_since).min() else panic("some home is available")
  Prospect {
    date,
    building_id,
    building: building.name,
    homes: served.size,
    overdue: served.count(it => queue.is_overdue(it.waiting_since, limits, today)),
    longest_wait: queue.days_waited(waiting_since, today),
    waiting_since,
    already_booked: booked.size,
    max_homes: limits.max_homes,
    homes_short: if chosen.is_empty() {
      limits.min_homes - booked.size - available.size
    } else {
      0
    },
  }
}
