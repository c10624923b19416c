// Ranks the days that a coordinator could confirm.
import time { Date }
import server/backend { Now, Staff }
import ./calendar
import ./model { Building, Home }
import ./queue
import ./roster { Totals }
import ./state { State }
import ./turnout { Turnout }

// This is a possible day if `homes_short` is 0. Otherwise it needs that many more homes.
pub data Prospect {
  date: Date,
  building_id: Text,
  building: Text,
  homes: Int,  // the waiting homes that it would serve
  overdue: Int,
  longest_wait: Int,
  already_booked: Int,
  max_homes: Int,
  homes_short: Int,
}

pub data Plan { totals: Totals, ranked: List<Prospect>, possible_days: Int, nearly: List<Prospect> }

pub type ListSize = Int where 1 <= it <= 10_000

const most_near_misses = 6

// Plans for one building, or for all of them if `building_id` is "".
export query plan(_: Staff, now: Now, db: State, building_id: Text, limit: ListSize) -> Plan {
  today = calendar.today(db, now)
  var prospects = List<Prospect>(), homes = List<(Text, Home)>()
  for (id, building) in db.buildings.all().to_list() {
    if not building_id.is_empty() and id != building_id { continue }
    prospects.append(prospects_in(db, id, building, today))
    homes.append(db.homes_in(id))
  }

  prospects.sort_by(it => (it.homes_short, -it.homes, -it.longest_wait, it.date))
  var ranked = prospects.filter(it => it.homes_short == 0)
  var nearly = prospects.filter(it => it.homes_short > 0)
  possible_days = ranked.size
  ranked.truncate(limit)
  nearly.truncate(most_near_misses)
  Plan { totals: roster.totals_of(db, homes, today), ranked, possible_days, nearly }
}

fn prospects_in(db: State, building_id: Str, building: Building, today: Date) -> List<Prospect> {
  today.through(calendar.last_open_date(db, today))
    .filter(date => calendar.closure_at(db, building_id, today, date) is none)
    .filter_map(
      date => prospect(building_id, building, Turnout(db.homes, (date, building_id)), today, date)
    )
}

// Returns none if the day is full, or no waiting home has ticked it.
fn prospect(
  building_id: Str,
  building: Building,
  turnout: Turnout,
  today: Date,
  date: Date,
) -> Prospect? {
  (Turnout { available, booked }, limits) = (turnout, building.limits)
  if available.is_empty() or booked.size >= limits.max_homes { return none }

  chosen = queue.choose(available, booked, limits, today)
  served = if chosen.is_empty() { available } else { chosen }
  Prospect {
    date,
    building_id,
    building: building.name,
    homes: served.size,
    overdue: served.count(it => queue.is_overdue(it.waiting_since, limits, today)),
    longest_wait: served.map(it => time.days_between(it.waiting_since, today)).max() else 0,
    already_booked: booked.size,
    max_homes: limits.max_homes,
    homes_short: if chosen.is_empty() {
      limits.min_homes - booked.size - available.size
    } else {
      0
    },
  }
}
