// Who may see and do what. Queries and mutations get their rows from these functions, and don't
// test the user themselves. A `Staff` is a caller who is a coordinator or an admin.
import calls
import time { Date }
import server/backend { Staff, User }
import server/members { Member }
import server/private_rows
import ./model { Building, Day, DayKey, Home, Household }
import ./roles { Role }
import ./state { State }

pub fn is_coordinator(user: User) -> Bool { roles.is_at_least(user.role, :coordinator) }

// Whether an account may be sent mail that's meant for a coordinator.
pub fn is_serving_coordinator(member: Member) -> Bool {
  roles.is_at_least(member.role, :coordinator) and not member.disabled and not member.invited
}

fn is_crew(user: User) -> Bool { roles.is_at_least(user.role, :crew) }

pub fn building(db: State, _staff: Staff, id: Str) -> Building {
  db.buildings.get(id) else fail calls.not_found("That building is no longer listed.")
}

// ## Homes

pub fn own_home_id(db: State, user: User) -> Text? {
  (id, _) = try db.homes.find(it => it.resident, user.id)
  id
}

// A stranger can't tell someone else's home from one that doesn't exist.
pub fn home(db: State, user: User, id: Str) -> Home {
  if db.homes.get(id) is some(saved) and (saved.resident_id == user.id or is_coordinator(user)) {
    return saved
  }

  fail calls.not_found("That home isn't listed.")
}

// A coordinator has no need to ask for a release, since they can give one.
pub fn may_say_ready(user: User, saved: Home) -> Bool { saved.resident_id == user.id }

// This is the only way for a query to learn who lives in a home.
pub fn household(db: State, user: User, home_id: Str) -> Household {
  claim if succeeds {
    db.homes.row(home_id) is some(saved)
      and (saved.resident_id == user.id
        or user.role >= Role.coordinator.rank()
        or (user.role >= Role.crew.rank()
          and saved.visit() is some(date)
          and db.days.row((date, saved.building_id))?.is_finished == false))
  }

  if not (is_crew(user) and is_on_work_list(db, home_id)) { _ = home(db, user, home_id) }
  stored = db.households.get(home_id) else panic("every home has a household")
  stored.read(private_rows.read_as(home_id)) else panic("a household's owner is its home")
}

// All that a resident may know of their neighbors. The rows are private, so only counts get out.
pub type Neighbors { own_id: Text, rows: List<(Text, Home)> }

// A home that hasn't been approved has no neighbors to count.
pub fn neighbors(db: State, user: User, home_id: Str) -> Neighbors {
  own = home(db, user, home_id)
  Neighbors {
    own_id: home_id,
    rows: if own.status is :pending { [] } else { db.homes_in(own.building_id) },
  }
}

pub fn Neighbors.home_on(self, date: Date) -> Int {
  @rows.count(((id, other)) => {
    id != @own_id
      and (other.status is :waiting or other.status == :booked(date))
      and other.dates.has(date)
  })
}

pub fn Neighbors.booked_on(self, date: Date) -> Int {
  @rows.count(((id, other)) => id != @own_id and other.status == :booked(date))
}

// Booked homes still count as in line. Otherwise a resident's place would move when a day is
// confirmed, and show that the household ahead of them will be home then.
pub data Standing { place: Int, in_line: Int, connected: Int }

pub fn Neighbors.standing(self, own: Home) -> Standing? {
  if own.status is :pending | :held(_) { return none }
  ahead = @rows.count(((id, other)) => {
    is_in_line(other) and (other.waiting_since, id[..]) < (own.waiting_since, @own_id[..])
  })

  Standing {
    place: 1 + ahead,
    in_line: 1 + @rows.count(((id, other)) => id != @own_id and is_in_line(other)),
    connected: @rows.count(((id, other)) => id != @own_id and other.status is :connected(_)),
  }
}

fn is_in_line(other: Home) -> Bool { other.status is :waiting | :booked(_) }

// An approval is for one apartment, so its resident can't swap that for another.
pub fn may_change_apartment(user: User, saved: Home) -> Bool {
  saved.status is :pending or is_coordinator(user)
}

// Returns why a home can't be removed, or none if it can.
pub fn removal_refusal(db: State, user: User, saved: Home) -> Str? {
  match saved.status {
    :booked(_) => "This home is booked. Withdraw its date first."
    :held(_) if not is_coordinator(user) => "Only a coordinator can remove a home that's on hold."
    :connected(_) if not is_coordinator(user) => "Only a coordinator can remove a connected home."
    :connected(date) if is_unfinished(db, (date, saved.building_id)) => "This home can't be removed until its day is finished, or the record of the crew's trip could be lost."
    else => none
  }
}

// ## Days
// The crew has no more use for a day once it's finished, so only coordinators can see it then.

pub fn day_keys(db: State, user: User) -> List<DayKey> {
  check_is_crew(user)
  db.days.all().keys().filter(key => is_coordinator(user) or is_unfinished(db, key))
}

pub fn day(db: State, user: User, key: DayKey) -> Day {
  check_is_crew(user)
  saved = db.days.get(key)
    else fail calls.not_found("That day isn't confirmed. It may have been canceled or moved.")
  if saved.is_finished and not is_coordinator(user) {
    fail calls.forbidden("That day is finished. Ask the coordinator to correct it.")
  }

  saved
}

// Returns a home for the crew to report on. One that was missed may have been booked again since.
pub fn listed_home(db: State, user: User, key: DayKey, id: Str) -> Home {
  Day { is_finished, final_list, .. } = day(db, user, key)
  was_listed = is_finished and final_list.has(id)
  if db.homes.get(id) is some(saved) and saved.building_id == key.1 {
    if saved.visit() == key.0 or (was_listed and saved.status is :waiting | :held(_)) {
      return saved
    }
  }

  fail calls.not_found("That home is no longer on this list.")
}

fn check_is_crew(user: User) {
  if not is_crew(user) {
    fail calls.forbidden("Only the coordinator and the crew can see work lists.")
  }
}

fn is_on_work_list(db: State, home_id: Str) -> Bool {
  saved = db.homes.get(home_id) else return false
  saved.visit() is some(date) and is_unfinished(db, (date, saved.building_id))
}

fn is_unfinished(db: State, key: DayKey) -> Bool { db.days.get(key)?.is_finished == false }
