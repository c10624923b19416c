// The homes that a coordinator has to phone, since they get no email. These aren't part of the
// screens' other queries, since a query that takes `db` can't read the accounts.
import time { Date }
import extra/text_order
import server/backend { Staff, User }
import ./access
import ./delivery
import ./holds { HeldHome }
import ./model { Home }
import ./spelling
import ./state { database, State }

// Gives the apartments to phone about a confirmed day.
export query about_day(staff: Staff, date: Date, building_id: Text) -> List<Text> {
  (db, user) = (database.state(), User.of_staff(staff))
  key = (date, building_id)
  _ = access.day(db, user, key)
  apartments_among(db, user, db.homes_on(key))
}

// Gives the home's apartment, if it has to be phoned about a decision on its hold.
export query about_home(staff: Staff, id: Text) -> List<Text> {
  apartments_among(database.state(), User.of_staff(staff), [id])
}

// Gives the plan's "Held homes to phone", oldest hold first.
export query held_homes(staff: Staff, building_id: Text) -> List<HeldHome> {
  found = holds.find_held(database.state(), staff, building_id, gets_no_email)
  found.sorted_by(
    it => (it.hold.since, spelling.building_key(it.building), text_order.sort_key(it.apartment))
  )
}

fn apartments_among(db: State, user: User, home_ids: [Text]) -> List<Text> {
  unreached = home_ids.filter(id => gets_no_email(access.home(db, user, id)))
  unreached.map(id => access.household(db, user, id).apartment)
}

fn gets_no_email(home: Home) -> Bool {
  account_id = home.resident_id else return true
  delivery.recipient(account_id) is none
}
