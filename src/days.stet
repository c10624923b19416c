// The confirmed days, and their work lists.
import calls { Seen }
import fields
import time { Date }
import server/backend { Now, Staff, Tx, User }
import ./access
import ./calendar
import ./home_table
import ./model { Day, DayKey, Household, Limits, Miss }
import ./notices
import ./queue
import ./reports { Correction }
import ./state { State }
import ./turnout { Turnout }
import ./unsettled { Withdrawal }

pub type Phase = today | to_report | upcoming | finished

pub data Summary {
  date: Date,
  building_id: Text,
  building: Text,
  limits: Limits,
  phase: Phase,
  homes: Int,
  connected: Int,
  is_short: Bool,  // The day is no longer worth a trip, as after a withdrawal.
  can_add: Int,    // how many waiting homes could be added to it
}

pub data Visit {
  home_id: Text,
  apartment: Text,
  contact_name: Text,
  phone: Text,
  note: Text,
  misses: List<Miss>,
  is_connected: Bool,
  correction: Correction?,  // This is for a home that was missed on a finished day.
}

pub Visit is fields.Fields

pub data WorkList {
  summary: Summary,
  address: Text,
  visits: List<Visit>,
  may_cancel_or_move: Bool,
  reminds_to_phone: Bool,
  withdrawals: List<Withdrawal>,
}

export query list(user: User, now: Now, db: State) -> List<Summary> {
  today = calendar.today(db, now)
  access.day_keys(db, user).map(key => summary_of(db, user, key, today))
}

fn summary_of(db: State, user: User, key: DayKey, today: Date) -> Summary {
  (date, building_id) = key
  building = db.building_on(key)
  turnout = Turnout(db.homes, key)
  additions = queue.choose(turnout.available, turnout.booked, building.limits, today)
  may_add =
    access.is_coordinator(user) and calendar.closure_at(db, building_id, today, date) is none
  phase = phase_of(access.day(db, user, key), date, today)
  is_ahead = date >= today and not has_report(db, key)
  Summary {
    date,
    building_id,
    building: building.name,
    limits: building.limits,
    phase,
    homes: db.homes_on(key).size,
    connected: db.homes_on(key).count(id => was_connected(db, id, date)),
    is_short: is_ahead and not queue.is_worth_a_trip(turnout.booked, building.limits, today),
    can_add: if may_add { additions.size } else { 0 },
  }
}

fn was_connected(db: State, home_id: Str, date: Date) -> Bool {
  db.homes.get(home_id)?.status == :connected(date)
}

pub fn has_report(db: State, key: DayKey) -> Bool {
  db.days.get(key)?.is_finished == true or home_table.is_anyone_connected(db.homes, key)
}

fn phase_of(day: Day, date: Date, today: Date) -> Phase {
  if day.is_finished { return :finished }
  if date == today { :today } else if date < today { :to_report } else { :upcoming }
}

export query work_list(user: User, now: Now, db: State, date: Date, building_id: Text) -> WorkList {
  key = (date, building_id)
  day = access.day(db, user, key)
  visits = db.homes_on(key).map(home_id => {
    Household { apartment, contact_name, phone, note } = access.household(db, user, home_id)
    home = db.homes.get(home_id) else panic("a work list has only saved homes")
    is_connected = was_connected(db, home_id, date)
    Visit {
      home_id,
      apartment,
      contact_name,
      phone,
      note,
      misses: home.misses,
      is_connected,
      correction: if day.is_finished and not is_connected {
        reports.correction_of(home, date)
      } else {
        none
      },
    }
  })

  today = calendar.today(db, now)
  withdrawals = if access.is_coordinator(user) {
    unsettled.in_building(db, user, building_id, today)
  } else {
    []
  }

  may_replan = access.is_coordinator(user) and not has_report(db, key)
  WorkList {
    summary: summary_of(db, user, key, today),
    address: db.building_on(key).address,
    visits,
    may_cancel_or_move: may_replan,
    reminds_to_phone: may_replan,
    withdrawals: withdrawals.filter(it => it.is_booked and it.date == date),
  }
}

// The homes go back in line, and keep their places and their ticks. `seen` has their ids.
export mutation cancel(
  staff: Staff,
  edit db: State,
  edit tx: Tx,
  date: Date,
  building_id: Text,
  seen: Seen<List<Text>>,
) {
  key = (date, building_id)
  _ = access.day(db, User.of_staff(staff), key)
  if has_report(db, key) {
    fail calls.invalid("The crew has already reported on that day.")
  }

  seen.check_unchanged(db.homes_on(key))
  for id in home_table.booked_on(db.homes, key) {
    notices.tell_resident(db, edit tx, id, :canceled(date))
  }

  home_table.unbook(edit db.homes, key)
  db.days.remove(key)
}
