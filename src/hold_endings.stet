// Proves that no hold ends unless the call that ends it names that hold, as its screen showed it.
// `State.rules` can't see a call's arguments, so add each new mutation that changes a home to
// `Call`. Nothing calls this code.
import calls { Edit, Seen }
import time { Date }
import server/backend { Staff, Tx, User }
import ./approvals { Applicant }
import ./booking { Terms }
import ./dates
import ./days
import ./holds
import ./homes
import ./model { DayKey, Hold, Household, Remark, Status }
import ./moves
import ./reports { Correction, Explanation }
import ./roster
import ./state { State }

pub type Call =
  | add(Household, building_id: Text, waiting_since: Date?)
  | approve(Seen<Applicant>)
  | cancel(DayKey, Seen<List<Text>>)
  | confirm(DayKey, Seen<Terms>)
  | finish(DayKey, Seen<List<Text>>, Map<Text, Explanation>)
  | hold(id: Text, Remark)
  | move(DayKey, new_date: Date, Seen<List<Text>>)
  | register(Household, building_id: Text)
  | release(id: Text, Seen<Hold>)
  | remove(id: Text, Seen<Status>, discarding: List<Date>)
  | say_ready(id: Text)
  | set_connected(id: Text, DayKey, is_connected: Bool)
  | set_date(id: Text, Date, is_ticked: Bool)
  | set_waiting_since(id: Text, Edit<Date>)
  | take_back_miss(id: Text, DayKey, Seen<Correction>)
  | turn_down(id: Text, Seen<Hold>, Remark)
  | undo_mark(id: Text, DayKey, Explanation)

spec fn agrees_to_end(call: Call, home_id: Text, hold: Hold) -> Bool {
  match call {
    :release(id, seen) => id == home_id and seen.value == hold
    :remove(id, seen, _) => id == home_id and seen.value == :held(hold)
    :take_back_miss(id, _, seen) => id == home_id and seen.value.hold == hold
    else => false
  }
}

pub fn ends_only_holds_that_were_seen(
  staff: Staff,
  user: User,
  edit db: State,
  edit tx: Tx,
  call: Call,
) {
  claim if succeeds {
    every id: Text {
      if (old db).homes.row(id)?.status is some(:held(hold)) {
        db.homes.row(id)?.status is some(:held(_)) or agrees_to_end(call, id, hold)
      }
    }
  }

  match call {
    :add(household, building_id, since) => {
      _ = roster.add(staff, edit db, edit tx, household, building_id, since)
    }
    :approve(seen) => approvals.approve(staff, edit db, edit tx, seen)
    :cancel(day, seen) => days.cancel(staff, edit db, edit tx, day.0, day.1, seen)
    :confirm(day, seen) => booking.confirm(staff, edit db, edit tx, day.0, day.1, seen)
    :finish(day, seen, reasons) =>
      reports.finish(user, edit db, edit tx, day.0, day.1, seen, reasons)
    :hold(id, remark) => holds.hold(staff, edit db, edit tx, id, remark)
    :move(day, new_date, seen) => moves.move(staff, edit db, edit tx, day.0, day.1, new_date, seen)
    :register(household, building_id) =>
      homes.register(user, edit db, edit tx, household, building_id)
    :release(id, seen) => holds.release(staff, edit db, edit tx, id, seen)
    :remove(id, seen, discarding) => homes.remove(user, edit db, edit tx, id, seen, discarding)
    :say_ready(id) => holds.say_ready(user, edit db, edit tx, id)
    :set_connected(id, day, is_connected) =>
      reports.set_connected(user, edit db, edit tx, id, day.0, day.1, is_connected)
    :set_date(id, date, is_ticked) => dates.set(user, edit db, edit tx, id, date, is_ticked)
    :set_waiting_since(id, change) => {
      _ = roster.set_waiting_since(staff, tx.now, edit db, id, change)
    }
    :take_back_miss(id, day, seen) =>
      reports.take_back_miss(staff, tx.now, edit db, id, day.0, day.1, seen)
    :turn_down(id, seen, remark) => holds.turn_down(staff, edit db, edit tx, id, seen, remark)
    :undo_mark(id, day, reason) =>
      reports.undo_mark(user, edit db, edit tx, id, day.0, day.1, reason)
  }
}
