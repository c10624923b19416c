// These tests break each rule on purpose. The mutations never do, so nothing else would notice if
// a rule were weakened or removed.
import ./calendar { march }
import ./model { Hold, Limits, Miss, Reason, Status }
import ./neighborhood { family_in }

const elm = Building {
  name: "Elm Court",
  address: "",
  limits: Limits { min_homes: 2, max_homes: 3, max_wait_days: 10 },
}

// Ann, Bo, Cy and Di have waited since March 5, 6, 7 and 8, and can all be home on the 17th.
fn sample() -> State {
  var db = State {}
  db.buildings.insert("elm", elm)
  for i, id in ["ann", "bo", "cy", "di"] { add_home(edit db, id, :waiting, since: 5 + i) }
  db
}

fn add_home(edit db: State, id: Str, status: Status, since: Int, building_id: Str = "elm") {
  dates: List<Date> = [march(17)]
  db.homes.put(id, Home {
    building_id,
    resident_id: id,
    waiting_since: march(since),
    status,
    dates,
  })

  db.put_household(id, family_in(id))
}

fn change_home(edit db: State, id: Str, make_edit: fn(edit Home)) {
  expect db.homes.update(id, make_edit)
}

fn set_status(edit db: State, ids: [Str], status: Status) {
  for id in ids {
    change_home(edit db, id, home => { home.status = status })
  }
}

// Returns the rule that this edit breaks, or "" if it's allowed.
fn broken_by(
  user_id: Str,
  role: Role,
  make_edit: fn(edit State),
  before: State = sample(),
  today: Int = 10,
) -> Text {
  var after = copy before
  var tx = saved_state.fake_tx(user_id, march(today).start_of_day(), role.rank())
  make_edit(edit after)
  saved_state.run_rules(before, after, edit tx)
  tx.broken_rule.map(rule => "{rule.text()}") else ""
}

// Checks that a coordinator may make an edit, and that `rule` stops Ann, even if she's on the crew.
fn expect_only_coordinator(rule: Str, make_edit: fn(edit State)) {
  expect broken_by("office", :coordinator, make_edit) == ""
  expect broken_by("ann", :resident, make_edit) == rule
  expect broken_by("ann", :crew, make_edit) == rule
}

test "only a coordinator sets someone else's name" {
  expect broken_by("ann", :resident, db => db.names.put("ann", "Ann")) == ""
  rule = "only a coordinator sets someone else's name"
  expect_only_coordinator(rule, db => db.names.put("bo", "Bo"))
}

test "only a coordinator changes the setup" {
  rule = "only a coordinator changes the setup"
  expect_only_coordinator(rule, db => db.buildings.put("oak", elm))
  expect_only_coordinator(rule, db => db.days_off.put(march(20), "Holiday"))
  expect_only_coordinator(rule, db => { db.schedule.crews = 2 })
}

test "nobody changes a neighbor's home" {
  expect broken_by("ann", :resident, db => db.remove_home("ann")) == ""
  rule = "nobody changes a neighbor's home"
  expect_only_coordinator(rule, db => db.remove_home("bo"))
  expect_only_coordinator(rule, db => change_home(edit db, "bo", home => home.dates.clear()))
  expect_only_coordinator(rule, db => db.put_household("bo", family_in("9")))
  expect_only_coordinator(rule, db => add_home(edit db, "ed", :pending, since: 10))
}

test "only a coordinator approves a home or moves it in line" {
  rule = "only a coordinator approves a home or moves it in line"
  expect broken_by("ed", :resident, db => add_home(edit db, "ed", :pending, since: 10)) == ""
  expect broken_by("ed", :resident, db => add_home(edit db, "ed", :pending, since: 9)) == rule
  expect broken_by("ed", :resident, db => add_home(edit db, "ed", :waiting, since: 10)) == rule
  expect_only_coordinator(rule, db => {
    change_home(edit db, "ann", home => { home.waiting_since = march(1) })
  })
}

test "only a coordinator changes an approved home's apartment" {
  rule = "only a coordinator changes an approved home's apartment"
  expect_only_coordinator(rule, db => db.put_household("ann", family_in("9")))
  expect broken_by("ann", :resident, db => db.put_household("ann", family_in("ANN"))) == ""
}

test "every home has a building and a household" {
  rule = "every home has a building and a household"
  expect broken_by("office", :coordinator, db => db.buildings.remove("elm")) == rule
  expect broken_by("office", :coordinator, db => db.households.remove("ann")) == rule
  expect broken_by("office", :coordinator, db => db.homes.remove("ann")) == rule
  expect broken_by("office", :coordinator, db => add_home(edit db, "ed", :waiting, 1, "oak"))
    == rule
}

test "no apartment is in line twice" {
  rule = "no apartment is in line twice"
  expect broken_by("office", :coordinator, db => db.put_household("bo", family_in("A nn"))) == rule
  expect broken_by("office", :coordinator, db => db.put_household("bo", family_in("Flat #ann")))
    == rule

  var before = sample()
  add_home(edit before, "ed", :pending, since: 10)
  before.put_household("ed", family_in("ann"))
  expect broken_by("office", :coordinator, db => set_status(edit db, ["ed"], :waiting), before)
    == rule
}

// ## Bookings

fn book(edit db: State, ids: [Str]) {
  db.days.put((march(17), "elm"), Day { confirmed_by: "office" })
  set_status(edit db, ids, :booked(march(17)))
}

fn with_ann_and_bo_booked() -> State {
  var db = sample()
  book(edit db, ["ann", "bo"])
  db
}

fn broken_by_booking(ids: [Str], before: State = sample(), today: Int = 10) -> Text {
  broken_by("office", :coordinator, db => book(edit db, ids), before, today)
}

test "only a coordinator books homes" {
  (rule, before) = ("only a coordinator books homes", with_ann_and_bo_booked())
  expect broken_by_booking(["cy"], before) == ""
  expect broken_by("cy", each(Role.resident, Role.crew), db => book(edit db, ["cy"]), before)
    == rule
  expect_only_coordinator(rule, db => book(edit db, []))
}

test "only a waiting or moved home is booked, for a later date" {
  rule = "only a waiting or moved home is booked, for a later date"
  expect broken_by_booking(["ann", "bo"], today: 16) == ""
  expect broken_by_booking(["ann", "bo"], today: each(17, 18)) == rule

  var before = sample()
  set_status(edit before, ["ann"], each(Status.pending, :connected(march(9))))
  expect broken_by_booking(["ann", "bo"], before) == rule
  expect broken_by("office", :coordinator, move_to_the_17th, booked_for_the_18th(), 17) == rule
}

fn booked_for_the_18th() -> State {
  var db = sample()
  db.days.put((march(18), "elm"), Day { confirmed_by: "office" })
  for id in ["ann", "bo"] { change_home(edit db, id, home => home.dates.push(march(18))) }
  set_status(edit db, ["ann", "bo"], :booked(march(18)))
  db
}

fn move_to_the_17th(edit db: State) {
  db.days.remove((march(18), "elm"))
  book(edit db, ["ann", "bo"])
}

// Returns the rule that's broken by a move that also makes this edit.
fn broken_by_move(before: State, make_edit: fn(edit State)) -> Text {
  broken_by("office", :coordinator, db => {
    move_to_the_17th(edit db)
    make_edit(edit db)
  }, before)
}

test "a day moves whole, and only its homes' date changes" {
  rule = "a day moves whole, and only its homes' date changes"
  var before = booked_for_the_18th()
  expect broken_by_move(before, _ => {}) == ""
  expect broken_by_booking(["ann", "bo"], before) == rule
  expect broken_by_move(before, db => set_status(edit db, ["bo"], :waiting)) == rule
  expect broken_by_move(before, db => book(edit db, ["cy"])) == rule
  expect broken_by_move(before, db => change_home(edit db, "bo", it => {
    it.waiting_since = march(1)
  })) == rule

  expect broken_by_move(before, db => change_home(edit db, "bo", it => it.absences.push(march(18))))
    == rule

  book(edit before, ["cy"])
  expect broken_by_move(before, _ => {}) == rule

  before = booked_for_the_18th()
  set_status(edit before, ["cy"], :booked(march(18)))
  expect broken_by_move(before, _ => {}) == "nobody is booked for a day that's off"
}

test "a day needs the minimum, or an overdue home" {
  expect broken_by_booking(["ann"], today: 15) == "a day needs the minimum, or an overdue home"
  expect broken_by_booking(["ann"], today: 16) == ""
}

test "a day isn't overbooked" {
  expect broken_by_booking(["ann", "bo", "cy"]) == ""
  expect broken_by_booking(["cy", "di"], with_ann_and_bo_booked()) == "a day isn't overbooked"

  var before = with_ann_and_bo_booked()
  connect(edit before, "ann")
  expect broken_by_booking(["cy", "di"], before) == "a day isn't overbooked"
}

test "the longest-waiting go first" {
  expect broken_by_booking(["ann", "cy"]) == "the longest-waiting go first"

  var before = sample()
  change_home(edit before, "bo", home => home.dates.clear())
  expect broken_by_booking(["ann", "cy"], before) == ""
}

test "a tie in line goes to the home that was added first" {
  var before = sample()
  change_home(edit before, "cy", home => { home.waiting_since = march(6) })
  expect broken_by_booking(["ann", "bo"], before) == ""
  expect broken_by_booking(["ann", "cy"], before) == "the longest-waiting go first"
}

test "a crew visits one building a day" {
  var before = sample()
  before.days.put((march(17), "oak"), Day { confirmed_by: "office" })
  expect broken_by_booking(["ann", "bo"], before) == "a crew visits one building a day"
}

test "a confirmed day keeps its crew" {
  rule = "a confirmed day keeps its crew"
  var before = with_ann_and_bo_booked()
  before.schedule.crews = 3
  before.days.put((march(17), "oak"), Day { confirmed_by: "office" })
  expect broken_by("office", :coordinator, db => db.days_off.put(march(17), "Fair"), before) == rule

  (crews, today, broken) = each((2, 17, ""), (1, 17, rule), (1, 18, ""))
  expect broken_by("office", :coordinator, db => { db.schedule.crews = crews }, before, today)
    == broken
}

test "a booked home isn't removed" {
  expect broken_by("office", :coordinator, db => db.remove_home("ann"), with_ann_and_bo_booked())
    == "a booked home isn't removed"
}

test "nobody is booked for a withdrawn date" {
  broken = broken_by(
    "ann",
    :resident,
    db => change_home(edit db, "ann", home => home.dates.clear()),
    with_ann_and_bo_booked(),
  )
  expect broken == "nobody is booked for a withdrawn date"
}

fn withdraw(edit db: State, id: Str) {
  answer = db.new_answer(march(17), is_ticked: false)
  change_home(edit db, id, home => { home = Home { ..home, dates: [], answers: [answer] } })
}

test "a withdrawn tick doesn't come back" {
  var before = sample()
  earlier = before.new_answer(march(17), is_ticked: true)
  withdraw(edit before, "ann")
  later = before.new_answer(march(17), is_ticked: true)
  ticks = each(List<Answer>(), [earlier], [later])
  broken = broken_by(
    "office",
    :coordinator,
    db => change_home(edit db, "ann", home => {
      home.dates.push(march(17))
      home.answers.extend(ticks)
    }),
    before,
  )
  expect broken == if ticks == [later] { "" } else { "a withdrawn tick doesn't come back" }
}

// Hands Bo's home to Ann, and leaves her answers behind.
fn hand_over_carelessly(edit db: State) {
  db.remove_home("ann")
  change_home(edit db, "bo", home => { home.resident_id = "ann" })
}

fn forget_answers(edit db: State) { change_home(edit db, "ann", home => home.answers.clear()) }

test "a withdrawal isn't forgotten until its date has passed" {
  var before = sample()
  withdraw(edit before, "ann")
  (today, rule) = each((17, "a withdrawal isn't forgotten"), (18, ""))
  expect broken_by("office", :coordinator, forget_answers, before, today) == rule
  expect broken_by("office", :coordinator, hand_over_carelessly, before, today) == rule
}

test "nobody is booked against an unsettled withdrawal" {
  var before = sample()
  change_home(edit before, "bo", home => { home.resident_id = none })
  add_home(edit before, "ed", :pending, since: 10)
  withdraw(edit before, "ed")
  rule = "nobody is booked against an unsettled withdrawal"
  (apartment, broken) = each(("Flat bo", rule), ("ann", ""), ("9", ""))
  before.put_household("ed", family_in(apartment))
  expect broken_by_booking(["ann", "bo"], before) == broken

  later = before.new_answer(march(17), is_ticked: true)
  change_home(edit before, each("bo", "ed"), home => home.answers.push(later))
  expect broken_by_booking(["ann", "bo"], before) == ""
}

test "no approval discards someone else's withdrawal" {
  var before = sample()
  change_home(edit before, "bo", home => { home.resident_id = none })
  for id in ["ed", "flo"] { add_home(edit before, id, :pending, since: 10) }
  withdraw(edit before, "ed")
  rule = "no approval discards someone else's withdrawal"
  (apartment, today, broken) = each(("Flat bo", 17, rule), ("Flat bo", 18, ""), ("9", 17, ""))
  before.put_household("ed", family_in(apartment))
  is_declined_too = each(false, true)
  expect broken_by("office", :coordinator, db => {
    if is_declined_too { db.remove_home("ed") }
    db.remove_home("flo")
    change_home(edit db, "bo", home => { home.resident_id = "flo" })
  }, before, today) == broken
}

test "nobody is booked for a day that's off" {
  (rule, before) = ("nobody is booked for a day that's off", with_ann_and_bo_booked())
  expect broken_by("office", :coordinator, db => db.days.remove((march(17), "elm")), before) == rule
  finished = Day { confirmed_by: "office", is_finished: true }
  expect broken_by("fitter", :crew, db => db.days.put((march(17), "elm"), finished), before) == rule
  expect broken_by(
    "office",
    :coordinator,
    db => set_status(edit db, ["ann", "bo"], :booked(march(17))),
  ) == rule
}

// ## Reports

fn connect(edit db: State, id: Str) { set_status(edit db, [id], :connected(march(17))) }

test "only the crew reports on a day" {
  (rule, before) = ("only the crew reports on a day", with_ann_and_bo_booked())
  expect broken_by("fitter", :crew, db => connect(edit db, "ann"), before, 17) == ""
  expect broken_by("ann", :resident, db => connect(edit db, "ann"), before, 17) == rule
}

test "a home is only connected on its own day, once that has come" {
  rule = "a home is only connected on its own day, once that has come"
  before = with_ann_and_bo_booked()
  expect broken_by("office", :coordinator, db => connect(edit db, "ann"), before, 16) == rule
  expect broken_by("office", :coordinator, db => connect(edit db, "cy"), before, 17) == rule
}

fn cancel(edit db: State) {
  home_table.unbook(edit db.homes, (march(17), "elm"))
  db.days.remove((march(17), "elm"))
}

fn finish(edit db: State) {
  miss = Miss { date: march(17), reason: :out_of_time, remark: "" }
  for id in home_table.booked_on(db.homes, (march(17), "elm")) {
    change_home(edit db, id, home => { home = Home { ..home, status: :waiting, misses: [miss] } })
  }

  db.days.put((march(17), "elm"), Day { confirmed_by: "office", is_finished: true })
}

test "a day that the crew has worked stays on record" {
  rule = "a day that the crew has worked stays on record"
  var before = with_ann_and_bo_booked()
  expect broken_by("office", :coordinator, cancel, before, 17) == ""

  connect(edit before, "ann")
  expect broken_by("office", :coordinator, cancel, before, 17) == rule
  expect broken_by("office", :coordinator, db => db.remove_home("ann"), before, 17) == rule

  finish(edit before)
  expect broken_by("office", :coordinator, db => db.remove_home("ann"), before, 17) == ""
  before.remove_home("ann")
  expect broken_by("office", :coordinator, cancel, before, 17) == rule
  expect broken_by("office", :coordinator, db => book(edit db, []), before, 17) == rule
}

const lasts = "a booking lasts until it's withdrawn, canceled, moved or reported on"

test "a booking lasts until it's withdrawn, canceled, moved or reported on" {
  before = with_ann_and_bo_booked()
  (user_id, role) =
    each(("office", Role.coordinator), ("fitter", Role.crew), ("ann", Role.resident))
  expect broken_by(user_id, role, db => set_status(edit db, ["ann"], :waiting), before) == lasts
  expect broken_by("office", :coordinator, db => set_status(edit db, ["ann"], :pending), before)
    == lasts

  expect broken_by("office", :coordinator, cancel, before) == ""
  expect broken_by("fitter", :crew, finish, before, 17) == ""
  expect broken_by("fitter", :crew, finish, before, 16) == lasts
}

test "only a withdrawal of its own date, since the last tick, ends a booking" {
  var before = with_ann_and_bo_booked()
  overruled = before.new_answer(march(17), is_ticked: false)
  tick = before.new_answer(march(17), is_ticked: true)
  change_home(edit before, "ann", home => { home.answers = [overruled, tick] })
  (date, today, broken) = each((17, 17, ""), (17, 18, lasts), (18, 10, lasts))
  expect broken_by("ann", :resident, db => {
    answer = db.new_answer(march(date), is_ticked: false)
    change_home(edit db, "ann", home => {
      home = Home { ..home, status: :waiting, dates: [], answers: [overruled, answer] }
    })
  }, before, today) == broken
}

// ## Misses and holds

fn held_since(day: Int) -> Status { :held(Hold { since: march(day), remark: "No stove yet" }) }

// Ann had waited 3 days when she was held, on March 8.
fn with_ann_held() -> State {
  var db = sample()
  set_status(edit db, ["ann"], held_since(8))
  db
}

fn put_ann(edit db: State, status: Status, since: Int) { add_home(edit db, "ann", status, since) }

test "only a coordinator decides on a hold" {
  (rule, before) = ("only a coordinator decides on a hold", with_ann_held())
  expect_only_coordinator(rule, db => set_status(edit db, ["ann"], held_since(10)))
  role = each(Role.resident, Role.crew)
  expect broken_by("ann", role, db => db.remove_home("ann"), before) == rule
  expect broken_by("ann", role, db => put_ann(edit db, :waiting, since: 5), before, 8) == rule
  reworded = Status.held(Hold { since: march(8), remark: "All done" })
  expect broken_by("ann", role, db => set_status(edit db, ["ann"], reworded), before) == rule
}

test "a resident can make a request, but can't answer it or move it up" {
  var before = sample()
  hold = Hold { since: march(8), remark: "No stove yet" }
  asked = Hold { ..hold, request: :asked("b") }
  rule = "only a coordinator decides on a hold"
  (earlier, later, broken) = each(
    (hold, asked, ""),
    (hold, Hold { ..asked, remark: "All done" }, rule),
    (asked, Hold { ..hold, request: :asked("a") }, rule),
    (asked, Hold { ..hold, request: :turned_down }, rule),
  )
  set_status(edit before, ["ann"], :held(earlier))
  expect broken_by("ann", :resident, db => set_status(edit db, ["ann"], :held(later)), before)
    == broken
}

test "only a waiting or missed home is held, from today" {
  var before = sample()
  (status, day) =
    each((Status.pending, 10), (:connected(march(9)), 10), (:waiting, 9), (held_since(8), 10))
  set_status(edit before, ["ann"], status)
  expect broken_by(
    "office",
    :coordinator,
    db => set_status(edit db, ["ann"], held_since(day)),
    before,
  ) == "only a waiting or missed home is held, from today"
}

test "a held home's wait stands still" {
  (rule, before) = ("a held home's wait stands still", with_ann_held())
  (since, broken) = each((7, ""), (5, rule), (6, rule), (8, rule))
  expect broken_by("office", :coordinator, db => put_ann(edit db, :waiting, since), before)
    == broken
  expect broken_by("office", :coordinator, db => put_ann(edit db, held_since(8), since: 4), before)
    == rule
  expect broken_by("office", :coordinator, db => put_ann(edit db, held_since(10), since: 4)) == rule
}

test "a held home isn't booked, and doesn't stand in a neighbor's way" {
  expect broken_by_booking(["ann", "bo"], with_ann_held())
    == "only a waiting or moved home is booked, for a later date"
  expect broken_by_booking(["bo", "cy"], with_ann_held()) == ""
}

const by_reason = "a miss has a reason, which decides if it's held"

test "a miss has a reason, which decides if it's held" {
  var before = with_ann_and_bo_booked()
  (reason, remark, was_out, is_held, broken) = each<(Reason?, Str, Bool, Bool, Str)>(
    (:out_of_time, "", true, false, ""),
    (:out_of_time, "", true, true, by_reason),
    (:nobody_home, "", false, false, ""),
    (:nobody_home, "", false, true, by_reason),
    (:nobody_home, "", true, false, by_reason),
    (:nobody_home, "", true, true, ""),
    (:not_ready, "No stove yet", false, true, ""),
    (:not_ready, "No stove yet", false, false, by_reason),
    (:not_ready, " ", false, true, by_reason),
    (none, "", false, false, by_reason),
  )
  if was_out {
    change_home(edit before, "ann", home => home.absences.push(march(9)))
  }

  expect broken_by("fitter", :crew, db => {
    finish(edit db)
    change_home(edit db, "ann", home => {
      home.misses = if reason is some(given) {
        [Miss { date: march(17), reason: given, remark }]
      } else {
        []
      }

      if is_held { home.status = held_since(17) }
    })
  }, before, 17) == broken
}

test "only a report changes a home's history" {
  rule = "only a report changes a home's history"
  var before = with_ann_and_bo_booked()
  finish(edit before)
  before.days.put((march(17), "elm"), Day {
    confirmed_by: "office",
    is_finished: true,
    final_list: ["ann"],
  })

  invented = Miss { date: march(9), reason: :nobody_home, remark: "" }
  (id, misses, status, broken) = each<(Str, List<Miss>, Status, Str)>(
    ("ann", [], :waiting, rule),
    ("cy", [invented], :waiting, rule),
    ("ann", [], :connected(march(17)), ""),
  )
  expect broken_by("office", :coordinator, db => {
    change_home(edit db, id, home => { home = Home { ..home, misses, status } })
  }, before, 17) == broken
}

test "a mark isn't undone on a finished day without a reason" {
  var before = with_ann_and_bo_booked()
  connect(edit before, "ann")
  finish(edit before)
  expect broken_by("office", :coordinator, db => set_status(edit db, ["ann"], :waiting), before, 17)
    == by_reason
}
