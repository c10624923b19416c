// Reviewing a possible day, and confirming it.
import calls { Seen }
import fields
import time { Date }
import server/backend { Now, Staff, Tx, User }
import ./access
import ./calendar
import ./home_table { is_booked, with_status }
import ./model { Day, DayKey, Limits }
import ./notices
import ./possible_days { homes_served }
import ./queue { Place }
import ./state { State }
import ./turnout { Turnout, are_first_in_line, book_first_in_line }
import ./unsettled
import ./withdrawal_rules { is_withdrawn_by_registration }

pub type Verdict = already_booked | chosen | left_out

pub data Candidate {
  home_id: Text,
  apartment: Text,
  contact_name: Text,
  days_waited: queue.DaysWaited,
  is_overdue: Bool,
  verdict: Verdict,
}

pub Candidate is fields.Fields

// A confirmed day, as it stands before homes are added to it.
pub data Existing { revision: Text, booked_ids: List<Text> }

// What a coordinator agrees to. `existing` is none if that's a new day.
pub data Terms { existing: Existing?, chosen_ids: List<Text> }

// `refusal` says why the day can't be confirmed, if it can't.
pub data Proposal {
  building: Text,
  limits: Limits,
  candidates: List<Candidate>,
  terms: Terms,
  refusal: Text?,
}

export query review(staff: Staff, now: Now, db: State, date: Date, building_id: Text) -> Proposal {
  (building, today) = (access.building(db, staff, building_id), calendar.today(db, now))
  turnout = Turnout(db.homes, (date, building_id))
  closure = calendar.closure_at(db, building_id, today, date)
  var chosen = queue.choose(turnout.available, turnout.booked, building.limits, today)
  if closure is not none { chosen.clear() }

  in_order = queue.longest_waiting_first(turnout.booked + turnout.available)
  candidates = in_order.map(place => {
    household = access.household(db, User.of_staff(staff), place.home_id)
    Candidate {
      home_id: place.home_id,
      apartment: household.apartment,
      contact_name: household.contact_name,
      days_waited: queue.days_waited(place.waiting_since, today),
      is_overdue: queue.is_overdue(place.waiting_since, building.limits, today),
      verdict: verdict_for(is_booked: turnout.booked.has(place), is_chosen: chosen.has(place)),
    }
  })

  chosen_ids = chosen.map(it => it.home_id)
  withdrawals = unsettled.in_building(db, User.of_staff(staff), building_id, today)
  Proposal {
    building: building.name,
    limits: building.limits,
    candidates,
    refusal: refusal(closure, turnout, chosen, building.limits)
      else unsettled.refusal(withdrawals, chosen_ids, date),
    terms: Terms { existing: existing_on(db, (date, building_id)), chosen_ids },
  }
}

fn existing_on(db: State, key: DayKey) -> Existing? {
  day = try db.days.get(key)
  Existing { revision: day.revision, booked_ids: home_table.booked_on(db.homes, key) }
}

table verdict_for(is_booked: Bool, is_chosen: Bool) -> Verdict {
  true  | _     => :already_booked
  false | true  => :chosen
  false | false => :left_out
}

fn refusal(closure: calendar.Closure?, turnout: Turnout, chosen: [Place], limits: Limits) -> Text? {
  if closure is some(closed) { return closed.message }
  if not chosen.is_empty() { return none }
  if turnout.booked.size >= limits.max_homes { return "This day is full." }
  if turnout.available.is_empty() { return "No waiting home has ticked this date." }
  "This day has too few homes, and none of them has passed the maximum wait."
}

// Confirms a new day, or adds homes to one that has room. The server chooses the homes itself, and
// `seen` only shows that they and the day are the ones that the coordinator was looking at.
export mutation confirm(
  staff: Staff,
  edit db: State,
  edit tx: Tx,
  date: Date,
  building_id: Text,
  seen: Seen<Terms>,
) {
  (limits, today) = (access.building(db, staff, building_id).limits, calendar.today(db, tx.now))
  key = (date, building_id)
  seen.check_unchanged(
    Terms { ..seen.value, existing: existing_on(db, key) },
    message: "This day has changed since you opened it. Check the list, and confirm again.",
  )

  check_is_possible(db, key, limits, today)
  withdrawals = unsettled.in_building(db, User.of_staff(staff), building_id, today)
  day = db.days.get(key) else Day { confirmed_by: tx.user_id }
  db.days.put(key, Day { ..day, revision: tx.new_id() })
  booked_ids = book_first_in_line(edit db.homes, key, limits, today)

  // If either of these refuses, none of that is saved.
  if unsettled.refusal(withdrawals, booked_ids, date) is some(reason) { fail calls.invalid(reason) }
  seen.check_unchanged(
    Terms { ..seen.value, chosen_ids: booked_ids },
    message: "The homes for this day have changed. Check the list, and confirm again.",
  )

  // The proof of `State.rules` needs these.
  prove are_first_in_line((old db).homes, booked_ids, key)
  prove every id in booked_ids { not is_withdrawn_by_registration(old db, id, date) }

  for id in booked_ids { notices.tell_resident(db, edit tx, id, :booked(date)) }
}

// Proves that just the homes that the coordinator saw are booked. Nothing calls this. As a claim on
// `confirm` itself, it would lead the proof of `State.rules` astray.
pub fn books_what_was_seen(
  staff: Staff,
  edit db: State,
  edit tx: Tx,
  day: DayKey,
  seen: Seen<Terms>,
) -> ProofOnly<Bool> fails nothing {
  claim result

  before = copy db.homes
  confirm(staff, edit db, edit tx, day.0, day.1, seen) catch _ { return proof_only(true) }
  proof_only(
    every id: Text {
      identical(
        db.homes.row(id),
        with_status(before.row(id), :booked(day.0), seen.value.chosen_ids.has(id)),
      )
    }
  )
}

// Proves that homes are only added to the day that the coordinator saw, and that a new day is only
// made if they saw none. Nothing calls this either.
pub fn adds_to_the_day_that_was_seen(
  staff: Staff,
  edit db: State,
  edit tx: Tx,
  day: DayKey,
  seen: Seen<Terms>,
) -> ProofOnly<Bool> fails nothing {
  claim result

  before = copy db
  confirm(staff, edit db, edit tx, day.0, day.1, seen) catch _ { return proof_only(true) }
  existing = seen.value.existing else return proof_only(before.days.row(day) is none)
  proof_only(
    before.days.row(day)?.revision == existing.revision
      and every key: DayKey { (db.days.row(key) is none) == (before.days.row(key) is none) }
      and every id: Text {
        existing.booked_ids.has(id) == (before.homes.row(id) is some(home) and is_booked(home, day))
      }
  )
}

fn check_is_possible(db: State, day: DayKey, limits: Limits, today: Date) {
  proved require db.buildings.row(day.1)?.limits == limits

  // The days that pass are just those that are ranked.
  claim succeeds == (homes_served(db, day, today) > 0)
  claim if succeeds { day.0 > today }

  turnout = Turnout(db.homes, day)
  chosen = queue.choose(turnout.available, turnout.booked, limits, today)
  closure = calendar.closure_at(db, day.1, today, day.0)
  if refusal(closure, turnout, chosen, limits) is some(reason) { fail calls.invalid(reason) }
}
