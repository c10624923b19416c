// Plays generated steps against the server and against src/plain_model.tests. After each step it
// compares the ranking, the confirmed days, the crew's lists and every home's page. The last test
// compares a resident's mail.
import calls { Seen }
import random
import time
import server/scenarios { Checkpoint, TestClient, checkpoint, set_peer, wait }
import ./account { signed_in }
import ./approvals { Applicant }
import ./calendar { march }
import ./dates
import ./days
import ./holds
import ./homes
import ./inbox { mail_to }
import ./main { play }
import ./model { Hold, Reason }
import ./neighborhood {
  add_building, add_home, confirm_day, correction, finish_day, move_day, registered, set_crews,
  tick,
}
import ./people { invited }
import ./plain_model { BuildingNumber, March, Plain, PlainDay, PlainHome, Step }
import ./ranking
import ./reports
import ./access

with scenarios

data World {
  admin: TestClient,
  crew: TestClient,
  ann: TestClient,
  applicants: List<Applicant>,  // Ann and Bo
  building_ids: List<Text>,
  home_ids: List<Text>,
  plain: Plain,
}

// Each home's building, the days that it has waited, and its ticks.
const first_homes: List<(Int, Int, List<Int>)> = [
  (0, 3, [3, 4]), (0, 10, [4, 5]), (0, 3, [3, 4, 8]), (0, 0, [4, 8]), (0, 6, [4]),
  (1, 9, [3, 4, 8]), (1, 2, [3, 4, 5]), (1, 2, [3, 5]),
]

fn World.new() -> World {
  admin = signed_in("admin")
  building_ids: List<Text> = [add_building(admin), add_building(admin, "Oak House", min_homes: 3)]
  var plain = Plain {}, home_ids = List<Text>()
  for number, (building, days_waited, ticks) in first_homes {
    home_ids.push(add_home(admin, building_ids[building], "{number}", days_waited, ticks))
    plain.homes.push(PlainHome { building, since: 1 - days_waited, ticks: Set.of(ticks) })
  }

  (ann, (crew, _)) = (registered("ann", building_ids[0], "0"), invited("cy", :crew))
  _ = registered("bo", building_ids[0], "0")
  applicants = admin.send(Server.approvals.list())
  World { admin, crew, ann, applicants, building_ids, home_ids, plain }
}

// Returns whether the step was allowed.
fn World.try_step(edit self, step: Step) -> Bool {
  is_allowed = @plain.apply(step)
  if is_allowed {
    @send(step)
  } else {
    expect @send(step) fails e and e.kind.name == refusal_of(step, @plain)
  }

  @compare_ranking()
  @compare_days()
  for number in 0..@home_ids.size { @compare_home(number) }
  is_allowed
}

fn refusal_of(step: Step, plain: Plain) -> Text {
  match step {
    // The home that they registered has been merged away.
    :approve_ann if plain.is_ann_approved => "not_found"
    :approve_bo if plain.is_bo_approved => "not_found"
    :cancel(date, building) | :move(date, building, _) | :finish(date, building, _)
      if not plain.confirmed.has((date, building)) => "not_found"
    :finish(date, building, _) if plain.final_lists.has((date, building)) => "forbidden"
    :report(number, date, _, is_by_crew, _) => {
      home = plain.homes[number]
      day: PlainDay = (date, home.building)
      if is_by_crew and plain.final_lists.has(day) { return "forbidden" }
      is_unmarked = plain.work_list(day).has(number) and (home.booked else home.connected) is none
      if is_unmarked { return "invalid" }  // It was missed for another reason.
      if plain.confirmed.has(day) and date > plain.today { "invalid" } else { "not_found" }
    }
    else => "invalid"
  }
}

const remark = "No stove yet"

fn World.send(self, step: Step) {
  match step {
    :answer(number, date, is_ticked) => {
      @admin.send(Server.dates.set(@home_ids[number], march(date), is_ticked))
    }
    :ann_answers(date, is_ticked) => tick(@ann, [date], is_ticked)
    :approve_ann | :approve_bo => {
      // A hold or a miss changes what the coordinator has to have seen.
      at_first = @applicants[if step is :approve_ann { 0 } else { 1 }]
      pending = @admin.send(Server.approvals.list()).first_where(it => it.id == at_first.id)
      @admin.send(Server.approvals.approve(Seen.of(pending else at_first)))
    }
    :confirm(date, building) => confirm_day(@admin, @building_ids[building], date)
    :cancel(date, building) => {
      seen = Seen.of(@visits(@admin, (date, building)).map(it => it.home_id))
      @admin.send(Server.days.cancel(march(date), @building_ids[building], seen))
    }
    :move(date, building, new_date) => move_day(@admin, @building_ids[building], date, new_date)
    :report(number, date, is_connected, is_by_crew, reason) => {
      (id, building_id) = (@home_ids[number], @building_ids[@plain.homes[number].building])
      day: PlainDay = (date, @plain.homes[number].building)
      marking = if not is_connected and @plain.final_lists.has(day) {
        why = reports.Explanation { reason, remark }
        Server.reports.undo_mark(id, march(date), building_id, why)
      } else {
        Server.reports.set_connected(id, march(date), building_id, is_connected)
      }

      is_correction = is_connected
        and not is_by_crew
        and @plain.final_lists.has(day)
        and @visits(@admin, day).any(it => it.home_id == id and not it.is_connected)
      if is_correction {
        @admin.send(correction(@admin, id, building_id, date))
      } else if is_by_crew {
        @crew.send(marking)
      } else {
        @admin.send(marking)
      }
    }
    :finish(date, building, reason) =>
      finish_day(@crew, @building_ids[building], date, reason, remark)
    :hold(number) => @admin.send(Server.holds.hold(@home_ids[number], remark))
    :release(number) => {
      status = @admin.send(Server.homes.get(@home_ids[number])).status
      seen = if status is :held(hold) { hold } else { Hold { since: march(1), remark } }
      @admin.send(Server.holds.release(@home_ids[number], Seen.of(seen)))
    }
    :set_crews(crews) => set_crews(@admin, crews)
    :sleep => wait(24h)
  }
}

fn World.visits(self, reader: TestClient, day: PlainDay) -> List<days.Visit> {
  reader.send(Server.days.work_list(march(day.0), @building_ids[day.1])).visits
}

fn World.day_of(self, date: time.Date, building_id: Text) -> PlainDay {
  (Int(date.day), @building_ids.find(building_id) else panic("there are only two buildings"))
}

fn World.compare_ranking(self) {
  plain = @plain
  plan = @admin.send(Server.ranking.plan("", 100))
  open = [3, 4, 5, 8].flat_map(date => [(date, 0), (date, 1)]).filter(it => plain.is_open(it))
  possible = open
    .filter(it => not plain.chosen(it).is_empty())
    .map(it => (it, plain.chosen(it).size, plain.waited(plain.chosen(it)[0])))
  expect plan.totals.held == plain.homes.count(it => it.is_held)
  expect plan.possible_days == possible.size
  expect plan.ranked.map(it => (@day_of(it.date, it.building_id), it.homes, Int(it.longest_wait)))
    == possible.sorted_by(((day, served, waited)) => (-served, -waited, day))

  near_misses = open
    .filter(it => not plain.free(it).is_empty())
    .map(it => (plain.homes_short(it.1, plain.booked(it) + plain.free(it)), it))
    .filter(((short, _)) => short > 0)
  expect plan.nearly.map(it => it.homes_short)
    == near_misses.map(it => it.0).sorted()[..min(6, near_misses.size)]
  expect plan.nearly.all(it => near_misses.has((it.homes_short, @day_of(it.date, it.building_id))))
}

fn World.compare_days(self) {
  plain = @plain
  summaries = @admin.send(Server.days.list())
  expect summaries.map(it => @day_of(it.date, it.building_id)) == plain.confirmed.sorted()
  expect @crew.send(Server.days.list()).map(it => @day_of(it.date, it.building_id))
    == plain.confirmed.sorted().filter(it => plain.is_under_way(it))

  for summary in summaries {
    day = @day_of(summary.date, summary.building_id)
    is_ahead = day.0 >= plain.today and plain.is_under_way(day) and plain.connected_on(day) == 0
    expect summary.is_short == (is_ahead and plain.homes_short(day.1, plain.booked(day)) > 0)
    expect (summary.homes, summary.connected, summary.can_add)
      == (plain.work_list(day).size, plain.connected_on(day), plain.chosen(day).size)

    asking = Server.days.work_list(summary.date, summary.building_id)
    is_warned = plain.booked(day).has(0) and plain.is_unsettled(day.0)
    expect @admin.send(asking).withdrawals.size == if is_warned { 1 } else { 0 }
    expect not plain.is_under_way(day) or @crew.send(asking).withdrawals.is_empty()

    visits = if plain.is_under_way(day) { @visits(@crew, day) } else { @visits(@admin, day) }
    expect visits.map(it => (it.apartment, it.is_connected))
      == plain.work_list(day).map(it => ("{it}", plain.homes[it].connected == day.0))
  }
}

fn World.compare_home(self, number: Int) {
  (plain, home) = (@plain, @plain.homes[number])
  asking = Server.homes.get(@home_ids[number])
  page = if number == 0 and plain.is_ann_approved { @ann.send(asking) } else { @admin.send(asking) }
  expect match page.status {
    :pending => false
    :waiting => not home.is_held and (home.booked else home.connected) is none
    :booked(date) => home.booked == Int(date.day)
    :connected(date) => home.connected == Int(date.day)
    :held(_) => home.is_held and page.standing is none and not page.is_overdue
  }

  expect page.days_waited == plain.waited(number)
  expect page.misses.map(it => (Int(it.date.day), it.reason))
    == home.misses.sorted_by(it => it.date).map(it => (it.date, it.reason))

  line = plain.line(home.building)
  if line.find(number) is some(ahead) {
    connected = plain.homes.count(it => it.building == home.building and it.connected is not none)
    expect page.standing == access.Standing { place: ahead + 1, in_line: line.size, connected }
  }

  for date in max(3, plain.today)..=8 {
    choice = page.dates.first_where(it => it.date == march(date)) else panic("it isn't shown")
    shown = if choice.outlook is :closed(_) {
      none
    } else {
      some((choice.outlook, choice.neighbors))
    }

    expect shown == plain.outlook(number, date).map(it => (it, plain.neighbors(number, date)))
    expect choice.is_ticked == home.ticks.has(date)
  }
}

type Steps = List<Step> where it.size <= 25

test "the server does just what a plain model would" (steps: Steps) {
  set_time_limit(10m)
  play(() => {
    var world = World()
    for step in steps { _ = world.try_step(step) }
  })
}

// Steps that are drawn blindly seldom get as far as a report. These are mostly ones that are
// allowed.
fn likely_step(edit rng: random.Rng, plain: Plain) -> Step {
  loop {
    (number, date, building) = (rng.below(8), 3 + rng.below(6), rng.below(2))
    (is_on, is_by_crew) = (rng.below(3) > 0, rng.below(2) > 0)
    reason = Reason.all[rng.below(3)]
    step: Step = match rng.below(50) {
      0..=5 => :answer(number, date, is_on)
      6..=7 => :answer(0, date, is_on)
      8..=10 => :ann_answers(date, is_on)
      11 => :approve_ann
      12..=21 => :confirm(date, building)
      22 => :cancel(date, building)
      23..=25 => :finish(date, building, reason)
      26 => :set_crews(1 + rng.below(2))
      27 => :hold(number)
      28..=29 => :release(number)
      30..=35 => :move(date, building, 3 + rng.below(6))
      36 => :approve_bo
      else => :report(number, date, is_on, is_by_crew, reason)
    }

    var trial = copy plain
    if trial.apply(step) or rng.below(10) == 0 { return step }
  }
}

test "a busy week goes just as it would in a plain model" (seed: u64) {
  set_time_limit(10m)
  play(() => {
    var world = World(), rng = random.new(seed)
    for _ in 0..8 {
      for _ in 0..7 { _ = world.try_step(likely_step(edit rng, world.plain)) }
      _ = world.try_step(:sleep)
    }
  })
}

// A withdrawal is seldom unsettled just as Bo comes to be approved, so these steps are all about
// home 0's dates.
test "a second registration is approved just when it would be in a plain model" {
  set_time_limit(10m)
  play(() => {
    var world = World(), rng = random.new(u64(each(0..24)))
    for _ in 0..8 {
      (date, is_ticked) = (3 + rng.below(3), rng.below(3) == 0)
      _ = world.try_step(match rng.below(6) {
        0..=2 => :ann_answers(date, is_ticked)
        3 => :answer(0, date, not is_ticked)
        4 => :confirm(date, 0)
        else => :sleep
      })
    }

    for step in [Step.approve_bo, :confirm(4, 0), :approve_ann] { _ = world.try_step(step) }
  })
}

// A move is seldom allowed as things stand. So this has the day's homes tick the new date, and
// their neighbors withdraw it, before the move itself.
fn steps_to_move(
  plain: Plain,
  date: March,
  building: BuildingNumber,
  new_date: March,
) -> List<Step> {
  var steps = List<Step>()
  for number in 0..8 {
    home = plain.homes[number]
    if home.building == building and home.ticks.has(new_date) != (home.booked == date) {
      steps.push(:answer(number, new_date, home.booked == date))
    }
  }

  steps.sort_by(it => it is :answer(_, _, false))
  steps + [:move(date, building, new_date)]
}

test "days are moved just as they would be in a plain model" (seed: u64) {
  set_time_limit(10m)
  play(() => {
    var world = World(), rng = random.new(seed)
    for _ in 0..8 {
      _ = world.try_step(:answer(rng.below(5), 3 + rng.below(3), rng.below(2) > 0))
    }

    _ = world.try_step(:confirm(3 + rng.below(3), 0))
    for _ in 0..3 {
      for _ in 0..3 { _ = world.try_step(likely_step(edit rng, world.plain)) }
      for (date, building) in copy world.plain.confirmed {
        // The move is tried after each tick or withdrawal, so that it's only just allowed.
        new_date = [3, 4, 5, 8][rng.below(4)]
        for step in steps_to_move(world.plain, date, building, new_date) {
          if world.try_step(:move(date, building, new_date)) { break }
          _ = world.try_step(step)
        }
      }

      _ = world.try_step(:sleep)
    }
  })
}

// ## Mail

// The steps that are allowed, out of those that can change where Ann's home stands.
fn steps_for_ann(plain: Plain, reason: Reason) -> List<Step> {
  home = plain.homes[0]
  var steps: List<Step> = [:hold(0), :release(0)]
  for date in 3..=5 {
    steps.extend([
      :cancel(date, 0),
      :finish(date, 0, reason),
      :ann_answers(date, not home.ticks.has(date)),
    ])

    // These are listed more than once, so that more runs get as far as correcting a report.
    steps.push(:approve_ann)
    for _ in 0..3 { steps.push(:confirm(date, 0)) }
    for _ in 0..if home.booked is none { 1 } else { 6 } {
      steps.push(:report(0, date, home.connected is none, false, reason))
    }
  }

  steps.filter(step => {
    var trial = copy plain
    trial.apply(step)
  })
}

// The days on which someone who reads only their mail would expect the crew, or think that it came.
fn days_expected(mail: [Text]) -> List<Int> {
  [3, 4, 5].filter(day => {
    latest = mail.last_where(it => it.contains(calendar.in_words(march(day)))) else return false
    latest.starts_with("Your gas connection is booked")
      or latest.ends_with(" to {calendar.in_words(march(day))}.")
  })
}

fn World.compare_mail(self, since: Checkpoint) {
  expected = days_expected(mail_to("ann", since))
  home = @plain.homes[0]
  expect expected.all(day => home.booked == day or home.connected == day)
  if @plain.is_ann_approved and home.booked is some(day) and day > @plain.today {
    expect expected == [day]
  }
}

test "a resident's mail says which day they're booked for, and no other" (seed: u64) {
  set_time_limit(10m)
  play(() => {
    var world = World(), rng = random.new(seed)
    since = checkpoint()
    if rng.below(2) == 0 {
      for step in [Step.approve_ann, :confirm(3, 0)] { expect world.try_step(step) }
    }

    for _ in 0..5 {
      // Without quiet days, a booking would seldom last until its date.
      for _ in 0..3 * rng.below(2) {
        if rng.below(2) == 0 { set_peer("smtp", :down) }
        for _ in 0..3 {
          steps = steps_for_ann(world.plain, Reason.all[rng.below(3)])
          if steps.is_empty() { break }
          chosen = if world.plain.homes[0].booked is some(date) and rng.below(3) == 0 {
            steps_to_move(world.plain, date, 0, 3 + rng.below(3))
          } else {
            [steps[rng.below(steps.size)]]
          }

          for step in chosen {
            if world.plain.apply(step) { world.send(step) }
          }

          wait(20s)
        }

        set_peer("smtp", :ok)
        wait(15m)
        world.compare_mail(since)
      }

      _ = world.plain.apply(:sleep)
      world.send(:sleep)
    }
  })
}
