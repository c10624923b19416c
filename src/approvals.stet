// Anyone can join and register a home, so a home only counts once a coordinator has approved it.
import calls { Seen }
import time { Date }
import server/backend { Now, Staff, Tx, User }
import ./access
import ./apartments { Door }
import ./calendar
import ./handover
import ./model { Hold, Home, Household, Miss, Note }
import ./notices
import ./spelling
import ./state { State }
import ./unsettled { Withdrawal }
import ./withdrawal_rules { is_withdrawn_by_another }

// The approved homes that have a registration's apartment.
pub type Listing =
  | unlisted
  | without_account(Listed)
  | with_account
  | several(apartments: List<Text>)

// What a handover would let the resident read.
pub data Listed { home_id: Text, note: Note, hold: Hold?, misses: List<Miss> }

// What a coordinator agrees to. Withdrawals aren't part of it, since a handover goes by those as
// they are by then.
pub data Terms { building: Text, household: Household, listing: Listing }

// `refusal` says why the home can't be approved, if it can't.
pub data Applicant { key id: Text, terms: Terms, withdrawals: List<Withdrawal>, refusal: Text? }

export query list(staff: Staff, now: Now, db: State) -> List<Applicant> {
  (user, today) = (User.of_staff(staff), calendar.today(db, now))
  var applicants = List<Applicant>()
  for building_id in db.buildings.all().keys() {
    pending = db.homes_in(building_id).filter(((_, home)) => home.status is :pending)
    if pending.is_empty() { continue }
    doors = apartments.doors_in(db, user, building_id)
    withdrawals = unsettled.in_building(db, user, building_id, today)
    for (id, home) in pending {
      terms = terms_of(db, user, id, home, doors)
      applicants.push(Applicant {
        id,
        withdrawals: withdrawals.filter(it => it.registration_id == id),
        refusal: refusal(db, user, id, terms.listing, withdrawals),
        terms,
      })
    }
  }

  applicants.sorted_by(it => it.id[..])
}

fn terms_of(db: State, user: User, id: Str, home: Home, doors: [Door]) -> Terms {
  household = access.household(db, user, id)
  key = spelling.apartment_key(household.apartment)
  listing = listing_of(db, user, doors.filter(it => it.key == key))
  Terms { building: db.building_of(home).name, household, listing }
}

fn listing_of(db: State, user: User, matches: [Door]) -> Listing {
  door = matches.first() else return :unlisted
  if matches.size > 1 { return :several(matches.map(it => it.apartment)) }
  if door.home.resident_id is not none { return :with_account }
  :without_account(Listed {
    home_id: door.home_id,
    note: access.household(db, user, door.home_id).note,
    hold: door.home.hold(),
    misses: door.home.misses,
  })
}

fn refusal(db: State, user: User, id: Str, listing: Listing, withdrawals: [Withdrawal]) -> Text? {
  match listing {
    :unlisted => none
    :without_account(listed) =>
      unsettled.handover_refusal(db, user, withdrawals, id, listed.home_id)
    :with_account => "Another account already has that apartment."
    :several(names) =>
      "Several homes have that apartment: {names.join(", ")}. Rename or remove the extra ones."
  }
}

// allow(mass-assignment): the household that was seen is only compared.
export mutation approve(staff: Staff, edit db: State, edit tx: Tx, seen: Seen<Applicant>) {
  (user, id, today) = (User.of_staff(staff), seen.value.id, calendar.today(db, tx.now))
  home = access.home(db, user, id)
  if home.status is not :pending { fail calls.invalid("That home has already been approved.") }
  terms = terms_of(db, user, id, home, apartments.doors_in(db, user, home.building_id))
  Seen.of(seen.value.terms).check_unchanged(terms)
  check_may_approve(db, user, id, terms.listing, today)

  notices.tell_resident(db, edit tx, id, :approved)
  if terms.listing is :without_account(listed) {
    hand_over(edit db, edit tx, user, listed.home_id, id, today)
  } else {
    db.set_status(id, :waiting)
  }
}

fn check_may_approve(db: State, user: User, id: Str, listing: Listing, today: Date) {
  claim if succeeds
      and listing is :without_account(listed)
      and db.homes.row(id)?.resident_id is some(resident_id) {
    not is_withdrawn_by_another(db, listed.home_id, resident_id, today)
  }

  // Only a handover could discard a withdrawal, so no other approval looks for them.
  withdrawals = if listing is :without_account(listed) {
    unsettled.in_building(db, user, access.home(db, user, listed.home_id).building_id, today)
  } else {
    []
  }

  if refusal(db, user, id, listing, withdrawals) is some(reason) { fail calls.invalid(reason) }
}

// Merges a registration into the listed home, which keeps its id.
fn hand_over(
  edit db: State,
  edit tx: Tx,
  user: User,
  listed_id: Str,
  registration_id: Str,
  today: Date,
) {
  household = access.household(db, user, registration_id)
  note = handover.joined_notes(access.household(db, user, listed_id).note, household.note)
    else fail calls.invalid(
      "The two notes come to over 300 characters. Shorten one, and then approve."
    )
  listed = access.home(db, user, listed_id)
  merged = handover.merged(listed, access.home(db, user, registration_id), today)
  db.remove_home(registration_id)
  db.homes.put(listed_id, merged)
  db.put_household(listed_id, Household { ..household, note })
  notices.tell_of_handover(db, edit tx, listed_id, listed.status, merged, today)
}
