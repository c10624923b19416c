// Keeps an apartment from being in line twice. Only a coordinator can ask these questions, since
// they read the building's households.
import calls
import server/backend { User }
import ./access
import ./home_rules { apartment_of }
import ./model { Home }
import ./spelling { ApartmentKey }
import ./state { State }

pub data Door { home_id: Text, home: Home, apartment: Text, key: ApartmentKey }

// A building's approved homes. Two can have one key, if an earlier release told them apart.
pub fn doors_in(db: State, user: User, building_id: Str) -> List<Door> {
  doors_of(db, user, db.homes_in(building_id).filter(((_, home)) => home.status is not :pending))
}

pub fn doors_of(db: State, user: User, rows: [(Text, Home)]) -> List<Door> {
  claim if succeeds {
    every (id, home) in rows {
      any door in result {
        door.home_id == id and identical(door.home, home) and apartment_of(db, id) == door.key
      }
    }
  }

  rows.map(((id, home)) => door_of(db, user, id, home))
}

fn door_of(db: State, user: User, home_id: Text, home: Home) -> Door {
  claim if succeeds {
    result.home_id == home_id
      and identical(result.home, home)
      and apartment_of(db, home_id) == result.key
  }

  apartment = access.household(db, user, home_id).apartment
  Door { home_id, home, apartment, key: spelling.apartment_key(apartment) }
}

pub fn check_is_free(db: State, user: User, building_id: Str, apartment: Str) {
  wanted = spelling.apartment_key(apartment)
  if doors_in(db, user, building_id).any(it => it.key == wanted) {
    fail calls.invalid("That apartment is already listed in this building.")
  }
}
