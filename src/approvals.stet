// Anyone can join and register a home, so a home only counts once a coordinator has approved it.
import calls { Seen }
import time { Date }
import server/backend { Now, Staff, Tx, User }
import ./access
import ./apartments { Door }
import ./calendar
import ./handover
import ./model { Hold, Home, Household, Miss, Note }
import ./notices
import ./spelling
import ./state { State }
import ./unsettled { Withdrawal }
import ./withdrawal_rules { is_withdrawn_by_another }

// Whether the apartment is listed already, and if so, whether that home can be handed over.
pub type Listing = unlisted | without_account(Listed) | refused(reason: Text)

// What a handover would let the resident read.
pub data Listed { home_id: Text, note: Note, hold: Hold?, misses: List<Miss> }

pub data Applicant {
  key id: Text,
  building: Text,
  household: Household,
  listing: Listing,
  withdrawals: List<Withdrawal> = [],
  held_up: Text? = none,  // This says which other registrations have to be settled first.
}

export query list(staff: Staff, now: Now, db: State) -> List<Applicant> {
  (user, today) = (User.of_staff(staff), calendar.today(db, now))
  var applicants = List<Applicant>()
  for building_id in db.buildings.all().keys() {
    pending = db.homes_in(building_id).filter(((_, home)) => home.status is :pending)
    if pending.is_empty() { continue }
    doors = apartments.doors_in(db, user, building_id)
    withdrawals = unsettled.in_building(db, user, building_id, today)
    for (id, home) in pending {
      shown = applicant(db, user, id, home, doors)
      applicants.push(Applicant {
        ..shown,
        withdrawals: withdrawals.filter(it => it.registration_id == id),
        held_up: if shown.listing is :without_account(listed) {
          unsettled.handover_refusal(db, user, withdrawals, id, listed.home_id)
        } else {
          none
        },
      })
    }
  }

  applicants.sorted_by(it => it.id[..])
}

fn applicant(db: State, user: User, id: Str, home: Home, doors: [Door]) -> Applicant {
  household = access.household(db, user, id)
  key = spelling.apartment_key(household.apartment)
  listing = listing_of(db, user, doors.filter(it => it.key == key))
  Applicant { id, building: db.building_of(home).name, household, listing }
}

fn listing_of(db: State, user: User, matches: [Door]) -> Listing {
  door = matches.first() else return :unlisted
  if matches.size > 1 {
    names = matches.map(it => it.apartment).join(", ")
    return :refused("Several homes have that apartment: {names}. Rename or remove the extra ones.")
  }

  if door.home.resident_id is not none {
    return :refused("Another account already has that apartment.")
  }

  :without_account(Listed {
    home_id: door.home_id,
    note: access.household(db, user, door.home_id).note,
    hold: if door.home.status is :held(hold) { hold } else { none },
    misses: door.home.misses,
  })
}

// allow(mass-assignment): the household that was seen is only compared.
export mutation approve(staff: Staff, edit db: State, edit tx: Tx, seen: Seen<Applicant>) {
  (user, id) = (User.of_staff(staff), seen.value.id)
  home = access.home(db, user, id)
  if home.status is not :pending { fail calls.invalid("That home has already been approved.") }
  current = applicant(db, user, id, home, apartments.doors_in(db, user, home.building_id))

  // A handover goes by the withdrawals as they are now, so it's no matter which were shown.
  Applicant { withdrawals, held_up, .. } = seen.value
  seen.check_unchanged(Applicant { ..current, withdrawals, held_up })
  notices.tell_resident(db, edit tx, id, :approved)
  match current.listing {
    :unlisted => db.homes.put(id, Home { ..home, status: :waiting })
    :without_account(Listed { home_id: listed_id, note: listed_note, .. }) => {
      today = calendar.today(db, tx.now)
      check_loses_no_withdrawal(db, user, id, listed_id, today)
      note = handover.joined_notes(listed_note, current.household.note) else fail calls.invalid(
        "The two notes come to over 300 characters. Shorten one, and then approve."
      )
      listed = access.home(db, user, listed_id)
      merged = handover.merged(listed, home, today)
      db.remove_home(id)
      db.homes.put(listed_id, merged)
      db.put_household(listed_id, Household { ..current.household, note })
      if listed.status is :booked(date) and merged.status is :waiting {
        notices.tell_resident(db, edit tx, listed_id, :withdrawn(date))
        notices.tell_of_withdrawal(db, edit tx, (date, listed.building_id))
      } else if merged.status is :booked(date) and date >= today {
        // The home had no account when it was booked, so this is the first mail about that.
        notices.tell_resident(db, edit tx, listed_id, :booked(date))
      } else if merged.status is :held(hold) {
        notices.tell_resident(db, edit tx, listed_id, :held(hold))
      }
    }
    :refused(reason) => fail calls.invalid(reason)
  }
}

fn check_loses_no_withdrawal(db: State, user: User, id: Str, listed_id: Str, today: Date) {
  claim if succeeds and db.homes.row(id)?.resident_id is some(resident_id) {
    not is_withdrawn_by_another(db, listed_id, resident_id, today)
  }

  building_id = access.home(db, user, listed_id).building_id
  withdrawals = unsettled.in_building(db, user, building_id, today)
  if unsettled.handover_refusal(db, user, withdrawals, id, listed_id) is some(reason) {
    fail calls.invalid(reason)
  }
}
