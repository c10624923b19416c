// Putting a home on hold, asking for its release, and releasing it.
import calls { Seen }
import server/backend { Staff, Tx, User }
import ./access
import ./calendar
import ./holding
import ./model { Hold, Home, Household, Remark }
import ./notices
import ./state { State }

export mutation hold(staff: Staff, edit db: State, edit tx: Tx, id: Text, remark: Remark) {
  home = access.home(db, User.of_staff(staff), id)
  if home.status is not :waiting {
    fail calls.invalid("Only a waiting home can be put on hold.")
  }

  check_is_given(remark)
  begun = Hold { since: calendar.today(db, tx.now), remark }
  db.homes.put(id, holding.held(home, begun))
  notices.tell_resident(db, edit tx, id, :held(begun))
}

export mutation release(staff: Staff, edit db: State, edit tx: Tx, id: Text, seen: Seen<Hold>) {
  home = access.home(db, User.of_staff(staff), id)
  seen.check_unchanged(required_hold(home))
  db.homes.put(id, holding.released(home, calendar.today(db, tx.now)))
  notices.tell_resident(db, edit tx, id, :released)
}

// Saying so again keeps the request's place.
export mutation say_ready(user: User, edit db: State, edit tx: Tx, id: Text) {
  home = access.home(db, user, id)
  if not access.may_say_ready(user, home) {
    fail calls.forbidden("Only its resident can say that a home is ready.")
  }

  current = required_hold(home)
  if current.request is :asked(_) { return }
  db.set_status(id, :held(Hold { ..current, request: :asked(tx.new_id()) }))
}

pub data HeldHome {
  key id: Text,
  building: Text,
  apartment: Text,
  contact_name: Text,
  phone: Text,
  hold: Hold,
}

// Searches one building, or all of them if `building_id` is "".
pub fn find_held(
  db: State,
  staff: Staff,
  building_id: Str,
  is_wanted: fn(Home) -> Bool,
) -> List<HeldHome> {
  var found = List<HeldHome>()
  for row in db.homes.all() {
    (id, home) = (row.key(), row.value())
    current = home.hold() else continue
    if not building_id.is_empty() and home.building_id != building_id { continue }
    if not is_wanted(home) { continue }
    Household { apartment, contact_name, phone, .. } =
      access.household(db, User.of_staff(staff), id)
    building = db.building_of(home).name
    found.push(HeldHome { id, building, apartment, contact_name, phone, hold: current })
  }

  found
}

// Gives the held homes that say they're ready, oldest request first.
export query requests(staff: Staff, db: State, building_id: Text) -> List<HeldHome> {
  ready = find_held(db, staff, building_id, home => home.hold()?.request is some(:asked(_)))
  ready.sorted_by(it => request_id(it.hold))
}

fn request_id(asking: Hold) -> Str {
  :asked(id) = asking.request else panic("only a home that has asked is listed")
  id
}

export mutation turn_down(
  staff: Staff,
  edit db: State,
  edit tx: Tx,
  id: Text,
  seen: Seen<Hold>,
  remark: Remark,
) {
  current = required_hold(access.home(db, User.of_staff(staff), id))
  seen.check_unchanged(current)
  if current.request is not :asked(_) {
    fail calls.invalid("This home hasn't said that it's ready.")
  }

  check_is_given(remark)
  db.set_status(id, :held(Hold { ..current, remark, request: :turned_down }))
  notices.tell_resident(db, edit tx, id, :turned_down(remark))
}

fn required_hold(home: Home) -> Hold {
  home.hold() else fail calls.invalid("This home isn't on hold.")
}

fn check_is_given(remark: Remark) {
  if remark.is_blank() {
    fail calls.invalid("Say what has to be done.", field: "remark")
  }
}
