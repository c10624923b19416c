// Who may see and do what. Queries and mutations get their rows from these functions, and don't
// test the user themselves. A `Staff` is a caller who is a coordinator or an admin.
import calls
import server/backend { Staff }
import ./model { Building }
import ./state { State }

pub fn building(db: State, _staff: Staff, id: Str) -> Building {
  db.buildings.get(id) else fail calls.not_found("That building is no longer listed.")
}
