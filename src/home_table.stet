// The table of homes, its indexes, and the edits that change many of its rows at once. Their
// claims are what the proofs of `State.rules` rest on.
import time { Date }
import server/store
import ./holding
import ./model { DayKey, Home, Miss, Status }

pub type Homes = store.Table<Text, Home, store.InMemory, HomeIndexes>

pub data HomeIndexes {
  building: store.Index<Text>,
  resident: store.Index<Text>,
  booked: store.Index<DayKey>,
}

pub spec fn is_available(home: Home, day: DayKey) -> Bool {
  home.building_id == day.1 and home.status is :waiting and home.dates.has(day.0)
}

pub spec fn is_booked(home: Home, day: DayKey) -> Bool {
  home.building_id == day.1 and home.status == :booked(day.0)
}

pub HomeIndexes is store.Indexes<Text, Home> {
  fn add_keys(edit self, _id: Text, home: Home) {
    @building.add(home.building_id)
    if home.resident_id is some(id) { @resident.add_unique(id) }
    if home.status is :booked(date) { @booked.add((date, home.building_id)) }
  }
}

pub fn in_building(homes: Homes, building_id: Str) -> List<(Text, Home)> {
  claim result.size == homes.rows_with(it => it.building, building_id).size()
  claim result.strictly_sorted((a, b) => a.0 < b.0)
  claim every (id, home) in result { homes.row(id) == home and home.building_id == building_id }
  claim every id: Text {
    if homes.row(id) is some(home) and home.building_id == building_id { result.has((id, home)) }
  }

  homes.all_with_key(it => it.building, building_id).to_list()
}

pub fn booked_on(homes: Homes, day: DayKey) -> List<Text> {
  homes.all_with_key(it => it.booked, day).keys()
}

pub spec fn has_nobody_connected(homes: Homes, day: DayKey) -> Bool {
  every id: Text {
    if homes.row(id) is some(home) and home.building_id == day.1 {
      home.status != :connected(day.0)
    }
  }
}

pub fn is_anyone_connected(homes: Homes, day: DayKey) -> Bool {
  claim result == not has_nobody_connected(homes, day)

  in_building(homes, day.1).any(((_, home)) => home.status == :connected(day.0))
}

pub spec fn with_status(row: Home?, status: Status, is_changed: Bool) -> Home? {
  row.map(home => if is_changed { Home { ..home, status } } else { home })
}

pub fn book(edit homes: Homes, ids: [Text], day: DayKey) {
  proved require every id in ids { homes.row(id) is some(home) and is_available(home, day) }
  claim homes.rows_with(it => it.booked, day).size()
    == (old homes).rows_with(it => it.booked, day).size() + ids.size
  claim every id: Text {
    identical(homes.row(id), with_status((old homes).row(id), :booked(day.0), ids.has(id)))
  }

  booked_before = booked_on(homes, day).size
  for done, home_id in ids {
    invariant every id: Text {
      identical(
        homes.row(id),
        with_status((old homes).row(id), :booked(day.0), ids[..done].has(id)),
      )
    }

    _ = homes.update(home_id, home => { home.status = :booked(day.0) })
  }

  if booked_on(homes, day).size != booked_before + ids.size { panic("no home is chosen twice") }
}

// The homes that were booked for a day have this status, and nothing else has changed.
spec fn has_status_on(homes: Homes, earlier: Homes, day: DayKey, status: Status) -> Bool {
  every id: Text {
    identical(
      homes.row(id),
      with_status(earlier.row(id), status, earlier.row(id) is some(home) and is_booked(home, day)),
    )
  }
}

// Puts the homes that are booked for a day back in line.
pub fn unbook(edit homes: Homes, day: DayKey) {
  claim has_status_on(homes, old homes, day, :waiting)

  set_status_on(edit homes, day, :waiting)
}

// Books a day's homes for a date on which their building has no day.
pub fn move(edit homes: Homes, day: DayKey, new_date: Date) {
  claim homes.rows_with(it => it.booked, (new_date, day.1)).size()
    == (old homes).rows_with(it => it.booked, day).size()
  claim new_date == day.0 or homes.rows_with(it => it.booked, day).size() == 0

  count = booked_on(homes, day).size
  set_status_on(edit homes, day, :booked(new_date))
  prove every id: Text {
    new_date == day.0 or not homes.rows_with(it => it.booked, day).has(id)
  }

  if booked_on(homes, (new_date, day.1)).size != count {
    panic("nobody is booked for a day that's off")
  }
}

fn set_status_on(edit homes: Homes, day: DayKey, status: Status) {
  claim has_status_on(homes, old homes, day, status)

  ids = booked_on(homes, day)
  for done, home_id in ids {
    invariant every id: Text {
      identical(homes.row(id), with_status((old homes).row(id), status, ids[..done].has(id)))
    }

    _ = homes.update(home_id, home => { home.status = status })
  }
}

spec fn has_missed(
  homes: Homes,
  earlier: Homes,
  misses: [(Text, Miss)],
  id: Text,
  today: Date,
) -> Bool {
  previous = earlier.row(id) else return homes.row(id) is none
  home = homes.row(id) else return false
  if not misses.any(it => it.0 == id) { return identical(home, previous) }
  any it in misses {
    it.0 == id and holding.is_after_miss(home, previous, it.1, today)
  }
}

pub fn record_misses(edit homes: Homes, misses: [(Text, Miss)], today: Date) {
  claim every id: Text { has_missed(homes, old homes, misses, id, today) }

  earlier = copy homes
  for done, (home_id, miss) in misses {
    invariant every id: Text { has_missed(homes, old homes, misses[..done], id, today) }

    home = earlier.get(home_id) else panic("a booked home is saved")
    homes.put(home_id, holding.missed(home, miss, today))
  }
}
