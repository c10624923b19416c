// Putting a home on hold, and releasing it.
import calls { Seen }
import server/backend { Staff, Tx, User }
import ./access
import ./calendar
import ./holding
import ./model { Hold, Home, Remark }
import ./notices
import ./state { database, State }

export mutation hold(staff: Staff, edit db: State, edit tx: Tx, id: Text, remark: Remark) {
  home = access.home(db, User.of_staff(staff), id)
  if home.status is not :waiting {
    fail calls.invalid("Only a waiting home can be put on hold.")
  }

  check_is_given(remark)
  db.homes.put(id, holding.held(home, Hold { since: calendar.today(db, tx.now), remark }))
  notices.tell_resident(db, edit tx, id, :held(remark))
}

export mutation release(staff: Staff, edit db: State, edit tx: Tx, id: Text, seen: Seen<Hold>) {
  home = access.home(db, User.of_staff(staff), id)
  seen.check_unchanged(hold_of(home))
  db.homes.put(id, holding.released(home, calendar.today(db, tx.now)))
  notices.tell_resident(db, edit tx, id, :released)
}

// Gives the home's apartment, if it would get no email about a decision.
export query to_phone(staff: Staff, id: Text) -> List<Text> {
  notices.to_phone(database.state(), User.of_staff(staff), [id])
}

fn hold_of(home: Home) -> Hold {
  :held(current) = home.status else fail calls.invalid("This home isn't on hold.")
  current
}

fn check_is_given(remark: Remark) {
  if remark.is_blank() {
    fail calls.invalid("Say what has to be done.", field: "remark")
  }
}
