// Plays generated steps against the server and against a plain model of one building, and compares
// them after each step. The model counts in days of March, and shares no code with the server.
import calls { Seen }
import server/scenarios { TestClient, wait }
import ./account { signed_in }
import ./calendar { march }
import ./dates
import ./days
import ./homes
import ./main { play }
import ./model { Status }
import ./neighborhood { add_building, add_home, confirm_day }

with scenarios

type HomeNumber = Int where 0 <= it <= 4
type March = Int where 3 <= it <= 5

type Step =
  | tick(HomeNumber, March)
  | withdraw(HomeNumber, March)
  | confirm(March)
  | cancel(March)
  | sleep

type Steps = List<Step> where it.size <= 25

data PlainHome { since: Int, ticks: Set<Int>, booked: Int? = none }
data PlainBuilding { today: Int = 1, homes: List<PlainHome> }

// Returns whether the step is allowed.
fn PlainBuilding.apply(edit self, step: Step) -> Bool {
  match step {
    :tick(number, day) => {
      if day < @today + 2 { return false }
      @homes[number].ticks.add(day)
    }
    :withdraw(number, day) => {
      if day < @today { return false }
      @homes[number].ticks.swap_remove(day)
      if @homes[number].booked == day { @homes[number].booked = none }
    }
    :confirm(day) => return day >= @today + 2 and @confirm(day)
    :cancel(day) => {
      for edit home in @homes {
        if home.booked == day { home.booked = none }
      }
    }
    :sleep => @today += 1
  }

  true
}

// Books one home at a time, and then keeps the result only if it's worth a trip.
fn PlainBuilding.confirm(edit self, day: Int) -> Bool {
  var trial = copy @homes
  while trial.count(it => it.booked == day) < 3 {
    free = [0, 1, 2, 3, 4].filter(i => trial[i].booked is none and trial[i].ticks.has(day))
    next = free.min_by(i => (trial[i].since, i)) else break
    trial[next].booked = day
  }

  waits = trial.filter(it => it.booked == day).map(it => @today - it.since)
  if trial == @homes or (waits.size < 2 and waits.all(waited => waited <= 10)) { return false }
  @homes = trial
  true
}

fn send(admin: TestClient, elm: Str, ids: [Text], step: Step) {
  match step {
    :tick(number, day) => admin.send(Server.dates.set(ids[number], march(day), true))
    :withdraw(number, day) => admin.send(Server.dates.set(ids[number], march(day), false))
    :confirm(day) => confirm_day(admin, elm, day)
    :cancel(day) => {
      if not admin.send(Server.days.list()).any(it => it.date == march(day)) { return }
      visits = admin.send(Server.days.work_list(march(day), elm)).visits
      admin.send(Server.days.cancel(march(day), elm, Seen.of(visits.map(it => it.home_id))))
    }
    :sleep => wait(24h)
  }
}

test "the server books just whom a plain model would" (steps: Steps) {
  set_time_limit(10m)
  play(() => {
    admin = signed_in("admin")
    elm = add_building(admin)
    var plain = PlainBuilding { homes: [] }, ids = List<Text>()
    for number, days_waited in [3, 10, 3, 0, 6] {
      ticks: List<Int> = if days_waited == 10 { [4, 5] } else { [4] }
      ids.push(add_home(admin, elm, "{number}", days_waited, ticks))
      plain.homes.push(PlainHome { since: 1 - days_waited, ticks: Set.of(ticks) })
    }

    for step in steps {
      expect plain.apply(step) != (send(admin, elm, ids, step) fails e and e.kind is :invalid)
      for number, home in plain.homes {
        expected: Status = if home.booked is some(day) { :booked(march(day)) } else { :waiting }
        expect admin.send(Server.homes.get(ids[number])).status == expected
      }
    }
  })
}
