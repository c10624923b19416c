// One home, as its resident or a coordinator sees and changes it.
import calls { Edit, Seen }
import time { Date }
import server/backend { Now, Tx, User }
import ./access
import ./apartments
import ./calendar
import ./counts
import ./dates
import ./model { Home, Household, Limits, Miss, Status }
import ./notices
import ./queue
import ./spelling
import ./state { State }
import ./unsettled { Withdrawal }

pub data BuildingChoice { key id: Text, name: Text, address: Text }

pub data HomePage {
  id: Text,
  building: Text,
  limits: Limits,
  household: Household,
  status: Status,
  waiting_since: Date,
  days_waited: queue.DaysWaited,
  is_overdue: Bool,
  standing: access.Standing?,
  dates: List<dates.DateChoice>,
  misses: List<Miss>,
  withdrawals: List<Withdrawal>,
  may_change_apartment: Bool,
  removal_refusal: Text?,
  removal_notice: Text?,  // why a connected home has no Remove button, for a coordinator
  may_correct_wait: Bool,
  may_hold_or_release: Bool,
  may_say_ready: Bool,
}

export query building_choices(_: User, db: State) -> List<BuildingChoice> {
  choices = db.buildings.all().map(row => {
    BuildingChoice { id: row.key(), name: row.value().name, address: row.value().address }
  })

  choices.sorted_by(it => spelling.building_key(it.name))
}

export query mine(user: User, now: Now, db: State) -> HomePage? {
  page_of(db, user, try access.own_home_id(db, user), calendar.today(db, now))
}

export query get(user: User, now: Now, db: State, id: Text) -> HomePage {
  page_of(db, user, id, calendar.today(db, now))
}

fn page_of(db: State, user: User, id: Str, today: Date) -> HomePage {
  claim if succeeds {
    db.homes.row(id) is some(own) and result.standing == counts.standing(db, id, own)
  }

  claim if succeeds {
    db.homes.row(id) is some(own)
      and every choice in result.dates { counts.are_right(choice, db, id, own, today) }
  }

  home = access.home(db, user, id)
  building = db.building_of(home)
  neighbors = access.neighbors(db, user, id)
  (is_held, is_coordinator) = (home.status is :held(_), access.is_coordinator(user))
  removal_refusal = access.removal_refusal(db, user, home).map(it => Text(it))
  HomePage {
    id,
    building: building.name,
    limits: building.limits,
    household: access.household(db, user, id),
    status: home.status,
    waiting_since: home.waiting_since,
    days_waited: queue.days_waited(home.waiting_since, home.waited_until(today)),
    is_overdue: not is_held and queue.is_overdue(home.waiting_since, building.limits, today),
    standing: neighbors.standing(home),
    dates: dates.choices(db, home, neighbors, today),
    misses: home.misses,
    withdrawals: unsettled.discarded_with(db, user, id, home, today),
    may_change_apartment: access.may_change_apartment(user, home),
    removal_notice: if is_coordinator and home.status is :connected(_) {
      removal_refusal
    } else {
      none
    },
    removal_refusal,
    may_correct_wait: is_coordinator and not is_held,
    may_hold_or_release: is_coordinator,
    may_say_ready: is_held and access.may_say_ready(user, home),
  }
}

// This doesn't refuse an apartment that's taken, which would tell a stranger who has signed up.
// allow(mass-assignment): a resident may set every part of their household.
export mutation register(
  user: User,
  edit db: State,
  edit tx: Tx,
  household: Household,
  building_id: Text,
) {
  if access.own_home_id(db, user) is not none {
    fail calls.invalid("You've already registered a home.")
  }

  if not db.buildings.has(building_id) {
    fail calls.invalid("Choose a building from the list.", field: "building_id")
  }

  waiting_since = calendar.today(db, tx.now)
  home = Home { building_id, resident_id: user.id, waiting_since, status: :pending }
  id = tx.new_id()
  db.homes.insert(id, home)
  db.put_household(id, household)
}

// allow(mass-assignment): only the apartment is limited, and that's checked here.
export mutation update(user: User, edit db: State, id: Text, change: Edit<Household>) -> Household {
  (home, saved) = (access.home(db, user, id), access.household(db, user, id))
  household = change.over(saved)
  if spelling.apartment_key(household.apartment) != spelling.apartment_key(saved.apartment) {
    check_may_move(db, user, home, household.apartment)
  }

  db.put_household(id, household)
  household
}

fn check_may_move(db: State, user: User, home: Home, apartment: Str) {
  if not access.may_change_apartment(user, home) {
    fail calls.forbidden("Ask the coordinator to change the apartment of an approved home.")
  }

  if home.status is not :pending {
    apartments.check_is_free(db, user, home.building_id, apartment)
  }
}

// This also declines a registration. `discarding` has the dates of the unsettled withdrawals that
// the coordinator was told would go with it.
export mutation remove(
  user: User,
  edit db: State,
  edit tx: Tx,
  id: Text,
  seen: Seen<Status>,
  discarding: List<Date> = [],
) {
  home = access.home(db, user, id)
  seen.check_unchanged(home.status)
  if access.removal_refusal(db, user, home) is some(reason) { fail calls.forbidden(reason) }
  withdrawals = unsettled.discarded_with(db, user, id, home, calendar.today(db, tx.now))
  if withdrawals.any(it => not discarding.has(it.date)) {
    fail calls.invalid("That home has just withdrawn a date. Look again before you decline it.")
  }

  notices.tell_resident(db, edit tx, id, :removed)
  db.remove_home(id)
}
