// A withdrawal is unsettled if it was made on a home that isn't approved, and approving that home
// would untick the date on a listed one. Only a coordinator can ask for these.
import time { Date }
import server/backend { User }
import ./access
import ./apartments { Door }
import ./calendar
import ./handover
import ./home_rules { apartment_of }
import ./model { Home }
import ./state { State }
import ./withdrawal_rules { is_last_withdrawn, is_withdrawn_by_registration }

// The apartment and the booking are the listed home's.
pub data Withdrawal {
  registration_id: Text,
  listed_id: Text,
  apartment: Text,
  date: Date,
  is_booked: Bool,
}

pub fn in_building(db: State, user: User, building_id: Str, today: Date) -> List<Withdrawal> {
  // The next claim implies this one. It stays because it's in the words of the rule on bookings,
  // and the proof that `booking.confirm` keeps that rule isn't found without it.
  claim if succeeds {
    every id: Text {
      every date: Date {
        if date >= today
            and db.homes.row(id) is some(listed)
            and listed.building_id == building_id
            and listed.status is :waiting
            and listed.dates.has(date)
            and is_withdrawn_by_registration(db, id, date) {
          is_included(result, id, date)
        }
      }
    }
  }

  // Each is listed under the registration that made it, whatever the listed home's status.
  claim if succeeds {
    every listed_id: Text {
      every id: Text {
        every date: Date {
          if date >= today
              and db.homes.row(listed_id) is some(listed)
              and db.homes.row(id) is some(registered)
              and listed.building_id == building_id
              and registered.building_id == building_id
              and listed.status is not :pending
              and registered.status is :pending
              and apartment_of(db, id) == apartment_of(db, listed_id)
              and listed.resident_id is none
              and listed.dates.has(date)
              and is_last_withdrawn(registered, listed, date) {
            is_included_from(result, id, listed_id, date)
          }
        }
      }
    }
  }

  registrations = db.homes_in(building_id).filter(((_, home)) => {
    home.status is :pending and home.answers.any(it => not it.is_ticked)
  })

  if registrations.is_empty() { return [] }
  listed = apartments.doors_in(db, user, building_id)
  in_any_handover(apartments.doors_of(db, user, registrations), listed, today)
}

// Whether the list has a withdrawal of this date for the listed home, from any registration.
spec fn is_included(withdrawals: [Withdrawal], listed_id: Str, date: Date) -> Bool {
  any it in withdrawals { it.listed_id == listed_id and it.date == date }
}

// The same, for one registration.
spec fn is_included_from(
  withdrawals: [Withdrawal],
  registration_id: Str,
  listed_id: Str,
  date: Date,
) -> Bool {
  any it in withdrawals {
    it.registration_id == registration_id and it.listed_id == listed_id and it.date == date
  }
}

// Whether handing the listed home to this registration would take away its tick of a date.
spec fn would_untick(registered: Door, listed: Door, date: Date, today: Date) -> Bool {
  registered.key == listed.key
    and listed.home.resident_id is none
    and listed.home.dates.has(date)
    and date >= today
    and is_last_withdrawn(registered.home, listed.home, date)
}

// If several homes match a registration, any of them may be the one that's left to hand over.
fn in_any_handover(registrations: [Door], doors: [Door], today: Date) -> List<Withdrawal> {
  claim every registered in registrations {
    every listed in doors {
      every date: Date {
        if would_untick(registered, listed, date, today) {
          is_included_from(result, registered.home_id, listed.home_id, date)
        }
      }
    }
  }

  registrations.flat_map(
    registered => doors.flat_map(listed => in_handover(registered, listed, today))
  )
}

// One for each tick that handing the listed home to this registration would take away.
fn in_handover(registered: Door, listed: Door, today: Date) -> List<Withdrawal> {
  claim every date: Date {
    if would_untick(registered, listed, date, today) {
      is_included_from(result, registered.home_id, listed.home_id, date)
    }
  }

  if registered.key != listed.key or listed.home.resident_id is not none { return [] }
  kept = handover.merged(listed.home, registered.home, today).dates
  unticked = listed.home.dates.filter(date => not kept.has(date))
  prove every date: Date {
    if would_untick(registered, listed, date, today) { unticked.has(date) }
  }

  unticked.map(date => Withdrawal {
    registration_id: registered.home_id,
    listed_id: listed.home_id,
    apartment: listed.apartment,
    date,
    is_booked: listed.home.status == :booked(date),
  })
}

// Those that declining this home would discard. Anyone but a coordinator is told of none.
pub fn discarded_with(db: State, user: User, id: Str, home: Home, today: Date) -> List<Withdrawal> {
  if home.status is not :pending or not access.is_coordinator(user) { return [] }
  in_building(db, user, home.building_id, today).filter(it => it.registration_id == id)
}

// Returns why these homes can't be booked for a date, or none if they can.
pub fn refusal(withdrawals: [Withdrawal], home_ids: [Text], date: Date) -> Text? {
  claim if result is none {
    every id in home_ids { not is_included(withdrawals, id, date) }
  }

  found = try withdrawals.first_where(it => it.date == date and home_ids.has(it.listed_id))
  "Apartment {found.apartment} has withdrawn this date. Approve or decline its registration first."
}

// Returns why a listed home can't be handed to a registration yet, or none if it can.
pub fn handover_refusal(
  db: State,
  user: User,
  withdrawals: [Withdrawal],
  registration_id: Str,
  listed_id: Str,
) -> Text? {
  claim if succeeds {
    (result is none) == every it in withdrawals {
      it.listed_id != listed_id or it.registration_id == registration_id
    }
  }

  others =
    withdrawals.filter(it => it.listed_id == listed_id and it.registration_id != registration_id)
  first = try others.first()

  // Anyone can register, so this names only one of them, however many there are.
  name = access.household(db, user, first.registration_id).contact_name
  dates = Set.of(others.map(it => it.date)).into_list().sorted()
  days = dates.map(calendar.in_words).join(" and ")
  if others.all(it => it.registration_id == first.registration_id) {
    "Another registration for this home, by {name}, has withdrawn {days}. Approve or decline that registration first."
  } else {
    "Other registrations for this home, including one by {name}, have withdrawn {days}. Approve or decline those registrations first."
  }
}
