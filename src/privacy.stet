// States all that a resident's replies may depend on, and proves that they depend on nothing else.
// Nothing calls this code. Add each new export that a resident can call to the proofs at the end.
import calls { Edit, Seen }
import time { Date }
import server/backend { Now, Tx, User }
import ./access
import ./account
import ./calendar
import ./counts
import ./dates { DateChoice }
import ./days
import ./holds
import ./homes
import ./model { DayKey, Home, Household, Status }
import ./reports
import ./roles { Role }
import ./state { State }

// ## What a resident may know

// Two neighborhoods look alike to a resident if they agree on these things. They may differ in all
// else: who the neighbors are, and which of them ticked, withdrew, is booked or is overdue.
spec fn look_alike(one: State, other: State, user: User, now: Moment) -> Bool {
  user.role == Role.resident.rank()
    and identical(one.buildings, other.buildings)
    and identical(one.schedule, other.schedule)
    and one.names.row(user.id) == other.names.row(user.id)
    and every id: Text {
      identical(own_home(one.homes.row(id), user), own_home(other.homes.row(id), user))
        and if own_home(one.homes.row(id), user) is some(own) {
          identical(one.households.row(id), other.households.row(id))
            and have_same_counts(one, other, id, own, calendar.today(one, now))
        }
    }
}

// This leaves out the answers, since their numbers count everyone else's.
fn own_home(row: Home?, user: User) -> Home? {
  if row is some(home) and home.resident_id == user.id {
    Home { ..home, answers: [] }
  } else {
    none
  }
}

// Anyone can register a home in any building. So until it's approved, its resident may know the
// crew's days off, but nothing of the days that are confirmed.
spec fn have_same_counts(one: State, other: State, id: Str, own: Home, today: Date) -> Bool {
  if own.status is :pending {
    return every date: Date { one.days_off.has(date) == other.days_off.has(date) }
  }

  counts.standing(one, id, own) == counts.standing(other, id, own) and every date: Date {
    (closure, other_closure) = (
      calendar.closure_at(one, own.building_id, today, date),
      calendar.closure_at(other, own.building_id, today, date),
    )
    as_many_home = counts.home_on(one, id, own, date) == counts.home_on(other, id, own, date)
    as_full = limits_reached(one, id, own, date) == limits_reached(other, id, own, date)
    closure == other_closure and as_many_home and (own.status is not :waiting or as_full)
  }
}

// Whether the neighbors who are booked for a date reach the minimum, and the maximum.
spec fn limits_reached(db: State, id: Str, own: Home, date: Date) -> (Bool, Bool)? {
  limits = (try db.buildings.row(own.building_id)).limits
  booked = counts.booked_on(db, id, own, date)
  (booked >= limits.min_homes, booked >= limits.max_homes)
}

// Removing a held neighbor would change none of those counts, and would open or close no date.
pub fn held_counts_as_removed(
  db: State,
  held_id: Text,
  id: Text,
  own: Home,
  today: Date,
  date: Date,
) -> ProofOnly<Bool> fails nothing {
  proved require db.homes.row(held_id)?.status is some(:held(_))
  claim result

  var without = copy db

  // allow(lost-edit): the two are only compared.
  without.remove_home(held_id)
  (rows, other_rows) = (db.homes_in(own.building_id), without.homes_in(own.building_id))
  proof count_alike(
    rows,
    other_rows,
    ((other_id, other)) => other_id != id
      and other.dates.has(date)
      and (other.status == :waiting or other.status == :booked(date)),
  )
  proof count_alike(
    rows,
    other_rows,
    ((other_id, other)) => other_id != id and other.status == :booked(date),
  )
  proof count_alike(
    rows,
    other_rows,
    ((other_id, other)) => other.status is :waiting | :booked(_)
      and (other.waiting_since < own.waiting_since
        or (other.waiting_since == own.waiting_since and other_id < id)),
  )
  proof count_alike(
    rows,
    other_rows,
    ((other_id, other)) => other_id != id and other.status is :waiting | :booked(_),
  )
  proof count_alike(
    rows,
    other_rows,
    ((other_id, other)) => other_id != id and other.status is :connected(_),
  )
  day = (date, own.building_id)
  proof_only(
    counts.standing(db, id, own) == counts.standing(without, id, own)
      and counts.home_on(db, id, own, date) == counts.home_on(without, id, own, date)
      and counts.booked_on(db, id, own, date) == counts.booked_on(without, id, own, date)
      and calendar.is_open(db, day, today) == calendar.is_open(without, day, today)
  )
}

// Rows that aren't counted can be left out. The calls above are for the five counts in
// src/counts.stet.
proof fn count_alike(
  rows: [(Text, Home)],
  other_rows: [(Text, Home)],
  counts: fn((Text, Home)) -> Bool,
) {
  require rows.strictly_sorted((a, b) => a.0 < b.0), other_rows.strictly_sorted((a, b) => a.0 < b.0)
  require every (id, home) in rows { not counts((id, home)) or other_rows.has((id, home)) }
  require every (id, home) in other_rows { rows.has((id, home)) }
  claim rows.count(counts) == other_rows.count(counts)

  same_members_sorted(rows.filter(counts), other_rows.filter(counts), (a, b) => a.0 < b.0)
}

// ## The proofs
// Each makes the same calls in two neighborhoods that look alike, and compares refusals too.

type Outcome<T, E> = replied(T) | refused(E)

fn outcome<T, E>(call: fn() -> T fails E) -> Outcome<T, E> {
  :replied(call() catch refusal { return :refused(refusal) })
}

proof fn right_calendars_agree(
  one: State,
  other: State,
  id: Str,
  own: Home,
  today: Date,
  first: [DateChoice],
  second: [DateChoice],
) {
  require identical(one.buildings, other.buildings), identical(one.schedule, other.schedule)
  require have_same_counts(one, other, id, own, today)
  require first.map(it => it.date) == second.map(it => it.date)
  require every choice in first { counts.are_right(choice, one, id, own, today) }
  require every choice in second { counts.are_right(choice, other, id, own, today) }
  claim identical(first, second)
}

pub fn pages_agree(one: State, other: State, user: User, now: Now, id: Text) -> ProofOnly<Bool>
    fails nothing {
  proved require look_alike(one, other, user, now)
  claim result

  first = outcome(() => homes.get(user, now, one, id))
  second = outcome(() => homes.get(user, now, other, id))
  if first is :replied(page)
      and second is :replied(other_page)
      and own_home(one.homes.get(id), user) is some(own) {
    today = calendar.today(one, now)
    proof right_calendars_agree(one, other, id, own, today, page.dates, other_page.dates)
  }

  proof_only(identical(first, second))
}

// `mine` gives the page above for the user's own home, so it needs no comparison of its own.
pub fn mine_is_own_page(db: State, user: User, now: Now, id: Text) -> ProofOnly<Bool>
    fails nothing {
  claim result

  mine = outcome(() => homes.mine(user, now, db))
  if db.homes.get(id)?.resident_id == user.id {
    page = outcome(() => some(homes.get(user, now, db, id)))
    return proof_only(identical(mine, page))
  }

  proof_only(
    mine is :replied(none) or any own_id: Text { db.homes.row(own_id)?.resident_id == user.id }
  )
}

pub fn other_queries_agree(
  one: State,
  other: State,
  user: User,
  now: Now,
  date: Date,
  building_id: Text,
) -> ProofOnly<Bool> fails nothing {
  proved require look_alike(one, other, user, now)
  claim result

  same_reply(
    one,
    other,
    db => (
      outcome(() => account.my_name(user, db)),
      outcome(() => homes.building_choices(user, db)),
      outcome(() => days.list(user, now, db)),
      outcome(() => days.work_list(user, now, db, date, building_id)),
    ),
  )
}

fn same_reply<T>(one: State, other: State, ask: fn(edit State) -> T) -> ProofOnly<Bool> {
  var db = copy one, other_db = copy other

  // allow(lost-edit): only the replies are compared.
  (first, second) = (ask(edit db), ask(edit other_db))
  proof_only(identical(first, second))
}

pub fn registrations_agree(
  one: State,
  other: State,
  user: User,
  edit tx: Tx,
  household: Household,
  building_id: Text,
) -> ProofOnly<Bool> fails nothing {
  proved require look_alike(one, other, user, tx.now)
  claim result

  (own_id, other_own_id) = (access.own_home_id(one, user), access.own_home_id(other, user))
  prove own_id == other_own_id
  same_reply(one, other, db => {
    outcome(() => homes.register(user, edit db, edit tx, household, building_id))
  })
}

pub fn edits_agree(
  one: State,
  other: State,
  user: User,
  now: Now,
  id: Text,
  change: Edit<Household>,
) -> ProofOnly<Bool> fails nothing {
  proved require look_alike(one, other, user, now)
  claim result

  same_reply(one, other, db => { outcome(() => homes.update(user, edit db, id, change)) })
}

pub fn removals_agree(
  one: State,
  other: State,
  user: User,
  edit tx: Tx,
  id: Text,
  seen: Seen<Status>,
  discarding: List<Date>,
) -> ProofOnly<Bool> fails nothing {
  proved require look_alike(one, other, user, tx.now)
  claim result

  same_reply(one, other, db => {
    outcome(() => homes.remove(user, edit db, edit tx, id, seen, discarding))
  })
}

pub fn ticks_agree(
  one: State,
  other: State,
  user: User,
  edit tx: Tx,
  id: Text,
  date: Date,
  is_ticked: Bool,
) -> ProofOnly<Bool> fails nothing {
  proved require look_alike(one, other, user, tx.now)
  claim result

  same_reply(one, other, db => {
    outcome(() => dates.set(user, edit db, edit tx, id, date, is_ticked))
  })
}

pub fn requests_agree(
  one: State,
  other: State,
  user: User,
  edit tx: Tx,
  id: Text,
) -> ProofOnly<Bool> fails nothing {
  proved require look_alike(one, other, user, tx.now)
  claim result

  same_reply(one, other, db => { outcome(() => holds.say_ready(user, edit db, edit tx, id)) })
}

pub fn reports_agree(
  one: State,
  other: State,
  user: User,
  edit tx: Tx,
  id: Text,
  day: DayKey,
  is_connected: Bool,
  seen: Seen<List<Text>>,
  explanation: reports.Explanation,
  explanations: Map<Text, reports.Explanation>,
) -> ProofOnly<Bool> fails nothing {
  proved require look_alike(one, other, user, tx.now)
  claim result

  same_reply(
    one,
    other,
    db => (
      outcome(() => reports.set_connected(user, edit db, edit tx, id, day.0, day.1, is_connected)),
      outcome(() => reports.undo_mark(user, edit db, edit tx, id, day.0, day.1, explanation)),
      outcome(() => reports.finish(user, edit db, edit tx, day.0, day.1, seen, explanations)),
    ),
  )
}
