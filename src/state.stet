// What the server saves, and the rules that every change has to follow. Rows are held in memory,
// and each change is synced to a log on disk before the reply is sent.
import time { Date }
import server/members
import server/private_rows { Private }
import server/saved_state
import server/store
import ./booking_rules
import ./calendar
import ./hold_rules
import ./home_rules
import ./home_table { Homes }
import ./model { Answer, Building, Day, DayKey, Home, Household, Name, Schedule, Status }
import ./roles { Role }
import ./withdrawal_rules

pub type State {
  pub names: store.Table<Text, Name> = store.Table(),  // by account id
  pub buildings: store.Table<Text, Building> = store.Table(),
  pub schedule: Schedule = Schedule {},
  pub days_off: store.Table<Date, Name> = store.Table(),
  pub days: store.Table<DayKey, Day> = store.Table(),
  pub homes: Homes = store.Table(),

  // Each of these has its home's id as its key and as its owner.
  pub households: store.Table<Text, Private<Household>> = store.Table(),

  pub answers_given: Int = 0,
}

pub State is store.Tables

pub fn State.building_of(self, home: Home) -> Building {
  @buildings.get(home.building_id) else panic("every home has a building")
}

pub fn State.homes_in(self, building_id: Str) -> List<(Text, Home)> {
  home_table.in_building(@homes, building_id)
}

pub fn State.building_on(self, key: DayKey) -> Building {
  @buildings.get(key.1) else panic("a building that has a day isn't removed")
}

// Returns the ids of the homes on a day's work list.
pub fn State.homes_on(self, key: DayKey) -> List<Text> {
  if @days.get(key) is some(day) and day.is_finished {
    return day.final_list.filter(id => @homes.has(id))
  }

  @homes_in(key.1).filter(((_, home)) => home.visit() == key.0).map(((id, _)) => id)
}

pub fn State.set_status(edit self, home_id: Str, status: Status) {
  home = @homes.get(home_id) else panic("the caller has just found it")
  @homes.put(home_id, Home { ..home, status })
}

pub fn State.new_answer(edit self, date: Date, is_ticked: Bool) -> Answer {
  @answers_given += 1
  Answer { date, is_ticked, number: @answers_given }
}

pub fn State.put_household(edit self, home_id: Str, take household: Household) {
  @households.put(home_id, Private(home_id, household))
}

pub fn State.remove_home(edit self, id: Str) {
  @homes.remove(id)
  @households.remove(id)
}

pub const database = saved_state.Database<State>.new()

// Users sign in with an email address that they've shown is theirs. Their session is in a cookie.
pub const store_options: saved_state.Options = saved_state.Options {
  members: members.Options {
    token_transport: :cookie,
    names: :confirmed_emails,
    top_role: Role.admin.rank(),  // This lets an admin remove another who has left.
  },
}

pub State is saved_state.Stored {
  keeps_members = true
  keeps_jobs = true
  staff_role = Role.coordinator.rank()  // The lowest rank for an export that takes `Staff`.

  // This runs after every change, and nothing is saved if a rule is broken. Each `proved require`
  // also has `stet prove` show that no mutation can break its rule.
  fn rules(before: State, after: State, edit tx: saved_state.Tx) {
    State {
      names,
      buildings,
      schedule,
      days_off,
      days: _,
      homes: _,
      households: _,
      answers_given: _,
    } = after

    today = calendar.today(before, tx.now)
    is_coordinator = roles.is_at_least(tx.role, :coordinator)
    is_crew = roles.is_at_least(tx.role, :crew)

    // ## The setup and the homes
    only_own_name = names.all_changes(before.names, (id, _, _) => id == tx.user_id)
    tx.guard_rule("only a coordinator sets someone else's name", is_coordinator or only_own_name)

    same_setup = buildings.all_changes(before.buildings, (_, _, _) => false)
      and days_off.all_changes(before.days_off, (_, _, _) => false)
      and schedule == before.schedule
    kept_setup = tx.keeps_rule("only a coordinator changes the setup", is_coordinator or same_setup)
    proved require kept_setup

    only_own_home =
      is_coordinator or home_rules.changes_only_own_home(before, after, tx.user_id, is_crew)
    kept_own_home = tx.keeps_rule("nobody changes a neighbor's home", only_own_home)
    proved require kept_own_home

    same_line = is_coordinator or home_rules.leaves_the_line_alone(before, after, today)
    kept_line = tx.keeps_rule("only a coordinator approves a home or moves it in line", same_line)
    proved require kept_line

    same_door = is_coordinator or home_rules.moves_no_approved_home(before, after)
    kept_door = tx.keeps_rule("only a coordinator changes an approved home's apartment", same_door)
    proved require kept_door

    tx.guard_rule(
      "no apartment is in line twice",
      home_rules.apartments_are_distinct(before, after),
    )

    are_remembered = withdrawal_rules.are_remembered(before, after, today)
    kept_withdrawals = tx.keeps_rule("a withdrawal isn't forgotten", are_remembered)
    proved require kept_withdrawals

    do_outlast = withdrawal_rules.outlast_other_approvals(before, after, today)
    kept_unsettled = tx.keeps_rule("no approval discards someone else's withdrawal", do_outlast)
    proved require kept_unsettled

    // ## Bookings
    may_book = is_coordinator or booking_rules.books_nobody(before, after)
    kept_booker = tx.keeps_rule("only a coordinator books homes", may_book)
    proved require kept_booker

    were_waiting = booking_rules.books_waiting_homes_ahead(before, after, today)
    kept_waiting =
      tx.keeps_rule("only a waiting or moved home is booked, for a later date", were_waiting)
    proved require kept_waiting

    move_whole = booking_rules.moves_whole_days(before, after)
    kept_whole = tx.keeps_rule("a day moves whole, and only its homes' date changes", move_whole)
    proved require kept_whole

    are_heeded = withdrawal_rules.count_before_approval(before, after)
    kept_heeded = tx.keeps_rule("nobody is booked against an unsettled withdrawal", are_heeded)
    proved require kept_heeded

    has_minimum = booking_rules.meets_minimum(before, after, today)
    kept_minimum = tx.keeps_rule("a day needs the minimum, or an overdue home", has_minimum)
    proved require kept_minimum

    has_room = booking_rules.is_within_maximum(before, after)
    kept_maximum = tx.keeps_rule("a day isn't overbooked", has_room)
    proved require kept_maximum

    is_in_order = booking_rules.skips_nobody(before, after)
    kept_order = tx.keeps_rule("the longest-waiting go first", is_in_order)
    proved require kept_order

    has_crews = booking_rules.has_enough_crews(before, after)
    kept_crews = tx.keeps_rule("a crew visits one building a day", has_crews)
    proved require kept_crews

    still_have_crews = booking_rules.leaves_days_their_crews(before, after, today)
    kept_staffing = tx.keeps_rule("a confirmed day keeps its crew", still_have_crews)
    proved require kept_staffing

    stays_listed = home_rules.removes_no_booked_home(before, after)
    kept_listed = tx.keeps_rule("a booked home isn't removed", stays_listed)
    proved require kept_listed

    do_last = booking_rules.bookings_last(before, after, today)
    kept_bookings =
      tx.keeps_rule("a booking lasts until it's withdrawn, canceled, moved or reported on", do_last)
    proved require kept_bookings

    // ## Reports
    may_report = is_crew or booking_rules.reports_nothing(before, after)
    kept_reporter = tx.keeps_rule("only the crew reports on a day", may_report)
    proved require kept_reporter

    was_due = booking_rules.connects_listed_homes(before, after, today)
    kept_due = tx.keeps_rule("a home is only connected on its own day, once that has come", was_due)
    proved require kept_due

    is_recorded = booking_rules.keeps_worked_days(before, after)
    kept_record = tx.keeps_rule("a day that the crew has worked stays on record", is_recorded)
    proved require kept_record

    // ## Misses and holds
    have_reasons = hold_rules.misses_act_by_their_reasons(before, after)
    kept_reasons = tx.keeps_rule("a miss has a reason, which decides if it's held", have_reasons)
    proved require kept_reasons

    are_true = hold_rules.keeps_histories(before, after)
    kept_histories = tx.keeps_rule("only a report changes a home's history", are_true)
    proved require kept_histories

    same_holds = is_coordinator or hold_rules.leaves_holds_alone(before, after)
    kept_holds = tx.keeps_rule("only a coordinator decides on a hold", same_holds)
    proved require kept_holds

    may_be_held = hold_rules.holds_waiting_or_missed_homes(before, after, today)
    kept_held = tx.keeps_rule("only a waiting or missed home is held, from today", may_be_held)
    proved require kept_held

    stand_still = hold_rules.waits_stand_still(before, after, today)
    kept_waits = tx.keeps_rule("a held home's wait stands still", stand_still)
    proved require kept_waits
  }

  // These hold of all the rows, so a new release tests them on the data that it starts with too.
  fn invariants(before: State, after: State, edit checks: saved_state.Checks) {
    are_ticked = booking_rules.bookings_are_ticked(before, after)
    kept_ticks = checks.keeps_rule("nobody is booked for a withdrawn date", are_ticked)
    proved require kept_ticks

    stay_withdrawn = withdrawal_rules.are_not_ticked(before, after)
    kept_withdrawn = checks.keeps_rule("a withdrawn tick doesn't come back", stay_withdrawn)
    proved require kept_withdrawn

    have_days = booking_rules.bookings_have_days(before, after)
    kept_days = checks.keeps_rule("nobody is booked for a day that's off", have_days)
    proved require kept_days

    are_whole = home_rules.homes_are_whole(before, after)
    checks.guard_rule("every home has a building and a household", are_whole)
  }
}
