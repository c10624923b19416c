// The coordinator's list of approved homes.
import calls { Edit }
import fields
import time { Date }
import server/backend { Now, Staff, Tx, User }
import ./access
import ./apartments
import ./calendar
import ./model { Home, Household }
import ./queue
import ./state { State }

pub type Stage = overdue | waiting | held | booked | connected

pub data HomeRow {
  id: Text,
  building: Text,
  apartment: Text,
  contact_name: Text,
  phone: Text,
  stage: Stage,
  days_waited: queue.DaysWaited?,  // This is none once the home is connected.
  dates_ticked: Int,
}

pub HomeRow is fields.Fields

export query list(staff: Staff, now: Now, db: State) -> List<HomeRow> {
  today = calendar.today(db, now)
  var rows = List<HomeRow>()

  // A wait that begins after today shows as 0 days, so it has to come after those that are.
  homes = db.homes.all().to_list().sorted_by(((_, home)) => max(today, home.waiting_since))
  for (id, home) in homes {
    stage = stage_of(db, home, today) else continue
    household = access.household(db, User.of_staff(staff), id)
    rows.push(HomeRow {
      id,
      building: db.building_of(home).name,
      apartment: household.apartment,
      contact_name: household.contact_name,
      phone: household.phone,
      stage,
      days_waited: if stage is :connected {
        none
      } else {
        queue.days_waited(home.waiting_since, home.waited_until(today))
      },
      dates_ticked: home.dates.count(date => calendar.closure(db, today, date) is none),
    })
  }

  rows
}

// `waiting` includes the homes that are overdue.
pub data Totals { pending: Int, waiting: Int, overdue: Int, held: Int, booked: Int, connected: Int }

pub fn totals_of(db: State, homes: [(Text, Home)], today: Date) -> Totals {
  stages = homes.map(((_, home)) => stage_of(db, home, today))
  Totals {
    pending: stages.count(it => it is none),
    waiting: stages.count(it => it == :waiting or it == :overdue),
    overdue: stages.count(it => it == :overdue),
    held: stages.count(it => it == :held),
    booked: stages.count(it => it == :booked),
    connected: stages.count(it => it == :connected),
  }
}

// Returns none for a home that hasn't been approved.
fn stage_of(db: State, home: Home, today: Date) -> Stage? {
  match home.status {
    :pending => none
    :waiting if queue.is_overdue(home.waiting_since, db.building_of(home).limits, today) => :overdue
    :waiting => :waiting
    :held(_) => :held
    :booked(_) => :booked
    :connected(_) => :connected
  }
}

// Adds a household that has no account, such as one that phoned or is on a paper list.
// allow(mass-assignment): a coordinator may set every part of a household.
export mutation add(
  staff: Staff,
  edit db: State,
  edit tx: Tx,
  household: Household,
  building_id: Text,
  waiting_since: Date?,
) -> Text {
  _ = access.building(db, staff, building_id)
  apartments.check_is_free(db, User.of_staff(staff), building_id, household.apartment)
  today = calendar.today(db, tx.now)
  since = waiting_since else today
  check_start_of_wait(since, today)
  id = tx.new_id()
  db.homes.insert(id, Home {
    building_id,
    resident_id: none,
    waiting_since: since,
    status: :waiting,
  })

  db.put_household(id, household)
  id
}

export mutation set_waiting_since(
  staff: Staff,
  now: Now,
  edit db: State,
  id: Text,
  change: Edit<Date>,
) -> Date {
  home = access.home(db, User.of_staff(staff), id)
  if home.status is :held(_) {
    fail calls.invalid("A wait can't be corrected during a hold.")
  }

  waiting_since = change.over(home.waiting_since)
  check_start_of_wait(waiting_since, calendar.today(db, now))
  db.homes.put(id, Home { ..home, waiting_since })
  waiting_since
}

// A year that's typed as 0027 would otherwise put a home ahead of everyone.
fn check_start_of_wait(since: Date, today: Date) {
  if since > today { fail calls.invalid("A wait can't begin in the future.") }
  if since.year < 2000 { fail calls.invalid("That's too long ago. Check the year.") }
}
