// The buildings that the coordinator lists, each with its own limits.
import calls { Edit, Seen }
import server/backend { Now, Staff, Tx }
import ./access
import ./calendar
import ./model { Address, Building, Limits, Name }
import ./roster { Totals }
import ./spelling
import ./state { State }

pub data Details { name: Name, address: Address, limits: Limits = Limits {} }
pub data ListedBuilding { key id: Text, building: Details, totals: Totals }

fn Details.new(saved: Building) -> Details {
  Details { name: saved.name, address: saved.address, limits: saved.limits }
}

fn Details.to_save(self) -> Building {
  Building { name: @name, address: @address, limits: @limits }
}

export query list(_: Staff, now: Now, db: State) -> List<ListedBuilding> {
  today = calendar.today(db, now)
  listed = db.buildings.all().to_list().map(((id, saved)) => ListedBuilding {
    id,
    building: Details(saved),
    totals: roster.totals_of(db, db.homes_in(id), today),
  })

  listed.sorted_by(it => spelling.building_key(it.building.name))
}

export mutation add(_: Staff, edit db: State, edit tx: Tx, building: Details) -> Text {
  id = tx.new_id()
  check_name_is_free(db, id, building.name)
  db.buildings.insert(id, building.to_save())
  id
}

export mutation update(staff: Staff, edit db: State, id: Text, change: Edit<Details>) -> Details {
  building = change.over(Details(access.building(db, staff, id)))
  check_name_is_free(db, id, building.name)
  db.buildings.put(id, building.to_save())
  building
}

export mutation remove(staff: Staff, edit db: State, id: Text, seen: Seen<Details>) {
  seen.check_unchanged(Details(access.building(db, staff, id)))
  if db.homes.count_by(it => it.building, id) > 0 {
    fail calls.invalid("This building still has homes. Remove those first.")
  }

  if db.days.all().keys().any(key => key.1 == id) {
    fail calls.invalid("This building has a confirmed or finished day, so it has to stay.")
  }

  db.buildings.remove(id)
}

// Residents pick their building by its name, so two with one name would split their neighbors.
fn check_name_is_free(db: State, id: Str, name: Str) {
  for row in db.buildings.all() {
    if row.key() != id and spelling.building_key(row.value().name) == spelling.building_key(name) {
      fail calls.invalid("Another building already has that name.", field: "name")
    }
  }
}
