// The tests that `State.rules` makes of homes. Each compares the data from before a change with the
// data after it.
import time { Date }
import server/private_rows
import ./model { Home }
import ./spelling { ApartmentKey }
import ./state { State }

// The crew may also report on a home that's on a work list.
pub fn changes_only_own_home(before: State, after: State, user_id: Str, is_crew: Bool) -> Bool {
  after.homes.all_changes(before.homes, (_, old_home, new_home) => {
    if is_crew
        and old_home is some(listed)
        and listed.visit() is not none
        and new_home is some(home)
        and home == (Home {
          ..listed,
          status: home.status,
          misses: home.misses,
          absences: home.absences,
          was_held: home.was_held,
        }) {
      return true
    }

    (old_home is none or old_home?.resident_id == user_id)
      and (new_home is none or new_home?.resident_id == user_id)
  })
    and after.households.all_changes(before.households, (id, _, _) => {
      before.homes.get(id)?.resident_id == user_id or after.homes.get(id)?.resident_id == user_id
    })
}

pub fn leaves_the_line_alone(before: State, after: State, today: Date) -> Bool {
  after.homes.all_changes(before.homes, (_, old_home, new_home) => {
    home = new_home else return true
    previous = old_home else return home.status is :pending and home.waiting_since == today
    home.waiting_since == previous.waiting_since
      and home.building_id == previous.building_id
      and (home.status is :pending) == (previous.status is :pending)
  })
}

pub fn moves_no_approved_home(before: State, after: State) -> Bool {
  after.households.all_changes(before.households, (id, _, _) => {
    address = address_in_line(before, id) else return true
    not after.homes.has(id) or address_in_line(after, id) == address
  })
}

pub fn removes_no_booked_home(before: State, after: State) -> Bool {
  after.homes.all_changes(before.homes, (_, old_home, new_home) => {
    new_home is not none or old_home?.status is not some(:booked(_))
  })
}

pub fn homes_are_whole(before: State, after: State) -> Bool {
  State { buildings, homes, households, .. } = after
  homes.all_new_values(before.homes, home => home.building_id, id => buildings.has(id))
    and buildings.all_changes(before.buildings, (id, _, building) => {
      building is not none or homes.count_by(it => it.building, id) == 0
    })
    and homes.all_changes(before.homes, (id, _, _) => homes.has(id) == households.has(id))
    and households.all_changes(before.households, (id, _, _) => homes.has(id) == households.has(id))
}

pub fn apartments_are_distinct(before: State, after: State) -> Bool {
  after.homes.all_changes(before.homes, (id, _, _) => has_own_apartment(before, after, id))
    and after.households.all_changes(before.households, (id, _, _) => {
      has_own_apartment(before, after, id)
    })
}

fn has_own_apartment(before: State, after: State, home_id: Str) -> Bool {
  address = address_in_line(after, home_id) else return true
  if address_in_line(before, home_id) == address { return true }
  neighbors = after.homes.all_with_key(it => it.building, address.0).keys()
  neighbors.count(id => address_in_line(after, id) == address) == 1
}

// Returns an approved home's building and apartment.
fn address_in_line(db: State, home_id: Str) -> (Text, ApartmentKey)? {
  home = try db.homes.get(home_id)
  if home.status is :pending { return none }
  (home.building_id, try apartment_of(db, home_id))
}

pub fn apartment_of(db: State, home_id: Str) -> ApartmentKey? {
  stored = try db.households.get(home_id)
  household = try stored.read(private_rows.read_as(home_id))
  spelling.apartment_key(household.apartment)
}
