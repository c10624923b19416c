// Keeps an apartment from being in line twice. Only a coordinator can ask these questions, since
// they read the building's households.
import calls
import server/backend { User }
import ./access
import ./model { Home }
import ./spelling { ApartmentKey }
import ./state { State }

pub data Door { home_id: Text, home: Home, key: ApartmentKey }

// A building's approved homes. Two can have one key, if an earlier release told them apart.
pub fn doors_in(db: State, user: User, building_id: Str) -> List<Door> {
  approved = db.homes_in(building_id).filter(((_, home)) => home.status is not :pending)
  approved.map(((home_id, home)) => Door { home_id, home, key: key_of(db, user, home_id) })
}

pub fn key_of(db: State, user: User, home_id: Str) -> ApartmentKey {
  spelling.apartment_key(access.household(db, user, home_id).apartment)
}

pub fn check_is_free(db: State, user: User, building_id: Str, apartment: Str) {
  wanted = spelling.apartment_key(apartment)
  if doors_in(db, user, building_id).any(it => it.key == wanted) {
    fail calls.invalid("That apartment is already listed in this building.")
  }
}
