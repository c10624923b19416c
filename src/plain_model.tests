// A slow, plain model of the rules in NOTES.md. It counts in days of March, and shares no code with
// the server. Building 0 needs two homes, and building 1 three. Each holds three, and has a maximum
// wait of ten days. Ann and Bo have each registered the apartment that's listed as home 0.
import ./dates { Outlook }
import ./model { Reason }

pub type HomeNumber = Int where 0 <= it <= 7
pub type BuildingNumber = Int where 0 <= it <= 1
pub type March = Int where 3 <= it <= 8
pub type Crews = Int where 1 <= it <= 2

pub type Step =
  | answer(HomeNumber, March, is_ticked: Bool)
  | ann_answers(March, is_ticked: Bool)
  | approve_ann
  | approve_bo
  | confirm(March, BuildingNumber)
  | cancel(March, BuildingNumber)
  | move(March, BuildingNumber, to: March)
  | report(HomeNumber, March, is_connected: Bool, is_by_crew: Bool, Reason)
  | finish(March, BuildingNumber, Reason)
  | hold(HomeNumber)
  | release(HomeNumber)
  | set_crews(Crews)
  | sleep

pub data PlainHome {
  building: Int,
  since: Int,
  ticks: Set<Int>,
  booked: Int? = none,
  connected: Int? = none,
  is_held: Bool = false,
  misses: List<PlainMiss> = [],
}

pub data PlainMiss { date: Int, reason: Reason, is_before_release: Bool = false }

pub type PlainDay = (Int, Int)  // a day of March, and a building

pub data Plain {
  today: Int = 1,
  crews: Int = 1,
  homes: List<PlainHome> = [],
  confirmed: List<PlainDay> = [],
  final_lists: Map<PlainDay, List<Int>> = Map(),
  is_ann_approved: Bool = false,
  is_bo_approved: Bool = false,
  last_word: Map<Int, Bool> = Map(),  // from Ann, or about home 0
}

const numbers: List<Int> = [0, 1, 2, 3, 4, 5, 6, 7]
const min_homes: List<Int> = [2, 3]

// ## Steps

// Returns whether the step is allowed.
pub fn Plain.apply(edit self, step: Step) -> Bool {
  match step {
    :answer(number, date, is_ticked) => {
      if not @may_answer(number, date, is_ticked) { return false }
      if number == 0 { @last_word[date] = is_ticked }
      @answer(number, date, is_ticked)
    }
    :ann_answers(date, is_ticked) => {
      if @is_ann_approved { return @apply(:answer(0, date, is_ticked)) }
      if date < @today or (is_ticked and not @is_on_schedule(date)) { return false }
      @last_word[date] = is_ticked
    }
    :approve_ann => {
      if @is_ann_approved or @is_bo_approved { return false }
      @is_ann_approved = true
      for date, is_ticked in copy @last_word {
        if date >= @today { @answer(0, date, is_ticked) }
      }
    }
    :approve_bo => {
      if @is_ann_approved or @is_bo_approved { return false }
      if @last_word.any((date, _) => @is_unsettled(date)) { return false }
      @is_bo_approved = true
    }
    :confirm(date, building) => {
      chosen = @chosen((date, building))
      if chosen.is_empty() or (chosen.has(0) and @is_unsettled(date)) { return false }
      for number in chosen { @homes[number].booked = date }
      if not @confirmed.has((date, building)) { @confirmed.push((date, building)) }
    }
    :cancel(date, building) => {
      day: PlainDay = (date, building)
      if not @may_cancel(day) { return false }
      for number in @booked(day) { @homes[number].booked = none }
      @confirmed.retain(it => it != day)
    }
    :move(date, building, new_date) => {
      if not @may_move((date, building), new_date) { return false }
      for number in @booked((date, building)) { @homes[number].booked = new_date }
      @confirmed.retain(it => it != (date, building))
      @confirmed.push((new_date, building))
    }
    :report(number, date, is_connected, is_by_crew, reason) => {
      return @report(number, date, is_connected, is_by_crew, reason)
    }
    :finish(date, building, reason) => {
      day: PlainDay = (date, building)
      if not @is_under_way(day) or date > @today { return false }
      @final_lists[day] = @work_list(day)
      for number in @booked(day) { @homes[number].miss(date, reason) }
    }
    :hold(number) => {
      edit home = @homes[number]
      if home.is_held or home.booked is not none or home.connected is not none { return false }
      home.is_held = true
    }
    :release(number) => {
      edit home = @homes[number]
      if not home.is_held { return false }
      home.is_held = false
      for edit miss in home.misses { miss.is_before_release = true }
    }
    :set_crews(crews) => {
      if @confirmed.any(it => it.0 >= @today and @crews_out(it.0) > crews) { return false }
      @crews = crews
    }
    :sleep => {
      @today += 1
      for edit home in @homes {
        if home.is_held { home.since += 1 }
      }
    }
  }

  true
}

fn Plain.may_cancel(self, day: PlainDay) -> Bool { @is_under_way(day) and @connected_on(day) == 0 }

// Once the day's homes were back in line, they'd have to be the first for the new date.
fn Plain.may_move(self, day: PlainDay, new_date: Int) -> Bool {
  new_day: PlainDay = (new_date, day.1)
  if not @may_cancel(day) or @confirmed.has(new_day) { return false }
  group = @booked(day)
  var canceled = copy self
  for number in group { canceled.homes[number].booked = none }
  first_in_line = canceled.free(new_day)
  @is_open(new_day)
    and first_in_line[..min(group.size, first_in_line.size)] == group
    and @homes_short(day.1, group) == 0
    and not (group.has(0) and @is_unsettled(new_date))
}

fn Plain.may_answer(self, number: Int, date: Int, is_ticked: Bool) -> Bool {
  home = @homes[number]
  home.connected is none
    and if is_ticked { @is_open((date, home.building)) } else { date >= @today }
}

fn Plain.answer(edit self, number: Int, date: Int, is_ticked: Bool) {
  edit home = @homes[number]
  if is_ticked {
    home.ticks.add(date)
  } else {
    home.ticks.swap_remove(date)
    if home.booked == date { home.booked = none }
  }
}

fn Plain.report(
  edit self,
  number: Int,
  date: Int,
  is_connected: Bool,
  is_by_crew: Bool,
  reason: Reason,
) -> Bool {
  day = (date, @homes[number].building)
  is_finished = @final_lists.has(day)
  if date > @today or not @work_list(day).has(number) or (is_finished and is_by_crew) {
    return false
  }

  edit home = @homes[number]
  if (home.booked else home.connected else date) != date { return false }
  if is_finished and not is_connected {
    if home.connected is none {
      return home.misses.any(it => it.date == date and it.reason == reason)
    }

    home.miss(date, reason)
    return true
  }

  home.connected = if is_connected { date } else { none }
  home.booked = if is_connected or not home.ticks.has(date) { none } else { date }
  home.is_held = false
  home.misses.retain(it => it.date != date)
  true
}

fn PlainHome.miss(edit self, date: Int, reason: Reason) {
  was_out = @misses.any(it => it.reason is :nobody_home and not it.is_before_release)
  (@booked, @connected) = (none, none)
  @is_held = reason is :not_ready or (reason is :nobody_home and was_out)
  @misses.push(PlainMiss { date, reason })
}

// ## Questions

fn Plain.crews_out(self, date: Int) -> Int { @confirmed.count(it => it.0 == date) }

fn Plain.is_on_schedule(self, date: Int) -> Bool { date >= @today + 2 and date is not 6..=7 }

pub fn Plain.is_open(self, day: PlainDay) -> Bool {
  has_crew = @confirmed.has(day) or @crews_out(day.0) < @crews
  has_crew and @is_on_schedule(day.0)
}

// Whether approving Ann would untick this date on home 0.
pub fn Plain.is_unsettled(self, date: Int) -> Bool {
  not @is_ann_approved
    and not @is_bo_approved
    and date >= @today
    and @homes[0].ticks.has(date)
    and @last_word.get(date) == false
}

pub fn Plain.is_under_way(self, day: PlainDay) -> Bool {
  @confirmed.has(day) and not @final_lists.has(day)
}

// A building's homes that aren't connected or held, from the first in line.
pub fn Plain.line(self, building: Int) -> List<Int> {
  in_line = numbers.filter(
    it => @homes[it].building == building
      and @homes[it].connected is none
      and not @homes[it].is_held
  )
  in_line.sorted_by(it => (@homes[it].since, it))
}

pub fn Plain.booked(self, day: PlainDay) -> List<Int> {
  @line(day.1).filter(it => @homes[it].booked == day.0)
}

pub fn Plain.free(self, day: PlainDay) -> List<Int> {
  @line(day.1).filter(it => @homes[it].booked is none and @homes[it].ticks.has(day.0))
}

pub fn Plain.connected_on(self, day: PlainDay) -> Int {
  @homes.count(it => it.building == day.1 and it.connected == day.0)
}

pub fn Plain.waited(self, number: Int) -> Int { @today - @homes[number].since }

pub fn Plain.homes_short(self, building: Int, group: [Int]) -> Int {
  if group.any(it => @waited(it) > 10) { 0 } else { max(0, min_homes[building] - group.size) }
}

// Takes one home at a time, and then keeps them only if the day is worth a trip.
pub fn Plain.chosen(self, day: PlainDay) -> List<Int> {
  var added = List<Int>()
  for number in @free(day) {
    if @booked(day).size + added.size < 3 { added.push(number) }
  }

  if @is_open(day) and @homes_short(day.1, @booked(day) + added) == 0 { added } else { [] }
}

pub fn Plain.work_list(self, day: PlainDay) -> List<Int> {
  if @final_lists.get(day) is some(listed) { return listed }
  numbers.filter(number => {
    home = @homes[number]
    home.building == day.1 and (home.booked == day.0 or home.connected == day.0)
  })
}

pub fn Plain.neighbors(self, number: Int, date: Int) -> Int {
  day = (date, @homes[number].building)
  (@booked(day) + @free(day)).count(it => it != number)
}

// What a home is told of a date, or none if that's closed.
pub fn Plain.outlook(self, number: Int, date: Int) -> Outlook? {
  home = @homes[number]
  day = (date, home.building)
  fewest = min_homes[home.building]
  if home.booked == date { return :booked }
  if not @is_open(day) { return none }
  if home.is_held or home.booked is not none or home.connected is not none { return :uncounted }
  if @booked(day).size == 3 { return :full }
  if @booked(day).size >= fewest { return :has_room }
  if @booked(day).size + @free(day).size >= fewest { return :enough }

  more = if @waited(number) > 10 { 0 } else { fewest - 1 - @neighbors(number, date) }
  if more > 0 { :needs(more) } else if home.ticks.has(date) { :enough } else { :needs_this_home }
}
