// Anyone can join and register a home, so a home only counts once a coordinator has approved it.
import calls { Seen }
import server/backend { Staff, Tx, User }
import ./access
import ./apartments
import ./calendar
import ./handover
import ./model { Home, Household }
import ./notices
import ./state { State }

// Whether the apartment is listed already, and if so, whether that home has an account.
pub type Listing = unlisted | without_account(home_id: Text) | taken

pub data Applicant { key id: Text, building: Text, household: Household, listing: Listing }

export query list(staff: Staff, db: State) -> List<Applicant> {
  pending = db.homes.all().to_list().filter(((_, home)) => home.status is :pending)
  pending.map(((id, home)) => applicant(db, User.of_staff(staff), id, home))
}

fn applicant(db: State, user: User, id: Str, home: Home) -> Applicant {
  household = access.household(db, user, id)
  listing: Listing = match apartments.find(db, user, home.building_id, household.apartment) {
    none => :unlisted
    some(other) if access.home(db, user, other).resident_id is none => :without_account(other)
    some(_) => :taken
  }

  Applicant { id, building: db.building_of(home).name, household, listing }
}

// allow(mass-assignment): the household that was seen is only compared.
export mutation approve(staff: Staff, edit db: State, edit tx: Tx, seen: Seen<Applicant>) {
  (user, id) = (User.of_staff(staff), seen.value.id)
  home = access.home(db, user, id)
  if home.status is not :pending { fail calls.invalid("That home has already been approved.") }
  current = applicant(db, user, id, home)
  seen.check_unchanged(current)
  notices.tell_resident(db, edit tx, id, :approved)
  match current.listing {
    :unlisted => db.homes.put(id, Home { ..home, status: :waiting })
    :without_account(listed_id) => {
      listed = access.home(db, user, listed_id)
      today = calendar.today(db, tx.now)
      merged = handover.merged(listed, home, today)
      db.remove_home(id)
      db.homes.put(listed_id, merged)
      db.put_household(listed_id, current.household)
      if listed.status is :booked(date) and merged.status is :waiting {
        notices.tell_resident(db, edit tx, listed_id, :withdrawn(date))
        notices.tell_of_withdrawal(db, edit tx, (date, listed.building_id))
      } else if merged.status is :booked(date) and date >= today {
        // The home had no account when it was booked, so this is the first mail about that.
        notices.tell_resident(db, edit tx, listed_id, :booked(date))
      }
    }
    :taken => fail calls.invalid("Another account already has that apartment.")
  }
}
