// The starting points that several files' scenes share.
import server/scenarios { TestClient, kill, start, wait, write_file }
import ./account { signed_in }
import ./homes
import ./neighborhood {
  add_building, add_home, add_two_homes, approved, confirm_day, registered, tick,
}
import ./roster

// `elm` is Elm Court's id. `ids` are those of the homes that the coordinator listed, in that order.
pub data Scene { admin: TestClient, ann: TestClient, elm: Text, ids: List<Text> }

// Ann's apartment 10 and apartment 2 are booked for March 3. She and apartment 3 have ticked the
// 9th.
pub fn booked_for_march_3() -> Scene {
  admin = signed_in("admin")
  elm = add_building(admin)
  ann = approved(admin, "ann", elm, "10")
  tick(ann, [3, 9])
  ids = [("2", 3), ("3", 9)].map(((apartment, day)) => add_home(admin, elm, apartment, ticks: [
    day,
  ]))
  confirm_day(admin, elm, 3)
  Scene { admin, ann, elm, ids }
}

// Apartments 1 and 2 are listed with March 8 ticked. Ann has registered 1, and isn't approved yet.
pub fn listed_and_registered(spelled: Str = "1") -> Scene {
  admin = signed_in("admin")
  elm = add_building(admin)
  ids = ["1", "2"].map(it => add_home(admin, elm, it, days_waited: 5, ticks: [8]))
  Scene { ann: registered("ann", elm, spelled), admin, elm, ids }
}

// The first of `add_two_homes` has been handed over to Ann.
pub fn handed_over() -> Scene {
  admin = signed_in("admin")
  elm = add_building(admin)
  ids = add_two_homes(admin, elm)
  Scene { ann: approved(admin, "ann", elm, "1"), admin, elm, ids }
}

// Both of those homes are booked.
pub fn booked_for_march_8() -> Scene {
  scene = handed_over()
  confirm_day(scene.admin, scene.elm, 8)
  wait(20s)  // for the mail about that
  scene
}

// ## Homes that an earlier release told apart

// The release before `apartment_key` saved this as data/state.1, in a scene that added Elm Court
// and then listed "4B" and "Apt 4B". Only the zeros at its end were cut off.
const old_journal: [u8] = embed "twin_apartments.journal"

pub data Twins { admin: TestClient, elm: Text, ids: List<Text> }

pub fn restart_on_twins() -> Twins {
  kill()
  write_file("data/state.1", old_journal)
  start([])
  admin = signed_in("admin")
  elm = admin.send(Server.homes.building_choices())[0].id
  Twins { ids: admin.send(Server.roster.list()).map(it => it.id), admin, elm }
}
