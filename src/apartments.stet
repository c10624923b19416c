// Keeps an apartment from being in line twice. Only a coordinator can ask these questions, since
// they read the building's households.
import calls
import server/backend { User }
import ./access
import ./spelling
import ./state { State }

// Returns the id of the approved home that has this apartment.
pub fn find(db: State, user: User, building_id: Str, apartment: Str) -> Text? {
  wanted = spelling.key_of(apartment)
  for (id, home) in db.homes_in(building_id) {
    if home.status is :pending { continue }
    listed = access.household(db, user, id).apartment
    if spelling.key_of(listed) == wanted { return id }
  }

  none
}

pub fn check_is_free(db: State, user: User, building_id: Str, apartment: Str) {
  if find(db, user, building_id, apartment) is not none {
    fail calls.invalid("That apartment is already listed in this building.")
  }
}
