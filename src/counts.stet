// What the counts on a home's page have to be. Only claims use these, and they share no counting
// with the code that they check.
import time { Date }
import ./access { Standing }
import ./calendar
import ./dates { DateChoice }
import ./model { Home }
import ./state { State }

// A neighbor who is booked for another date can't help this one to go ahead.
pub spec fn home_on(db: State, own_id: Str, own: Home, date: Date) -> Int {
  db.homes_in(own.building_id).count(((id, other)) => {
    id != own_id
      and other.dates.has(date)
      and (other.status == :waiting or other.status == :booked(date))
  })
}

pub spec fn booked_on(db: State, own_id: Str, own: Home, date: Date) -> Int {
  db.homes_in(own.building_id)
    .count(((id, other)) => id != own_id and other.status == :booked(date))
}

pub spec fn standing(db: State, own_id: Str, own: Home) -> Standing? {
  if own.status is :pending | :held(_) { return none }
  homes = db.homes_in(own.building_id)
  Standing {
    place: 1 + homes.count(((id, other)) => {
      other.status is :waiting | :booked(_)
        and (other.waiting_since < own.waiting_since
          or (other.waiting_since == own.waiting_since and id < own_id))
    }),
    in_line: 1
      + homes.count(((id, other)) => id != own_id and other.status is :waiting | :booked(_)),
    connected: homes.count(((id, other)) => id != own_id and other.status is :connected(_)),
  }
}

// Just one outlook fits any date.
pub spec fn are_right(choice: DateChoice, db: State, own_id: Str, own: Home, today: Date) -> Bool {
  limits = db.buildings.row(own.building_id)?.limits else return false
  date = choice.date
  (neighbors, booked) = (home_on(db, own_id, own, date), booked_on(db, own_id, own, date))
  closure = match own.status {
    :pending => calendar.closure(db, today, date)
    else => calendar.closure_at(db, own.building_id, today, date)
  }

  is_on_offer = closure is none and own.status is :waiting
  is_undecided = is_on_offer and booked < limits.min_homes
  is_enough_with_us = neighbors + 1 >= limits.min_homes
    or time.days_between(own.waiting_since, today) > limits.max_wait_days
  is_enough = if own.dates.has(date) { is_enough_with_us } else { neighbors >= limits.min_homes }
  is_hidden = own.status is :pending or choice.outlook is :closed(_)
  may_change = if own.dates.has(date) { date >= today } else { closure is none }

  choice.is_ticked == own.dates.has(date)
    and choice.may_change == (may_change and own.status is not :connected(_))
    and choice.neighbors == (if is_hidden { 0 } else { neighbors })
    and match choice.outlook {
      :booked => own.status == :booked(date)
      :closed(why) => closure == why and own.status != :booked(date)
      :uncounted => closure is none and own.status != :waiting and own.status != :booked(date)
      :full => is_on_offer and booked >= limits.max_homes
      :has_room => is_on_offer and limits.min_homes <= booked < limits.max_homes
      :enough => is_undecided and is_enough
      :needs_this_home => is_undecided and not is_enough and is_enough_with_us
      :needs(more) =>
        is_undecided and not is_enough_with_us and neighbors + 1 + more == limits.min_homes
    }
}
