// However a hold came about, its household can read of it or is on the plan's list to phone.
import calls { Edit }
import random
import test_tabs { css }
import server/scenarios { TestClient, wait }
import ./account { signed_in }
import ./calendar { march }
import ./dates
import ./main { play }
import ./model { Reason, Schedule, Weekday }
import ./neighborhood {
  add_building, add_home, approved, confirm_day, finish_day, hold_home, page_of, release_home,
}
import ./people { id_of }
import ./reports { Explanation }
import ./schedule

with scenarios

type Account = none_yet | active | disabled

data Listed {
  building: Text,
  building_id: Text,
  apartment: Text,
  id: Text,
  account: Account = :none_yet,
}

// The crew's report is of a miss, or else of a mark that a coordinator undoes afterward.
fn miss_a_visit(admin: TestClient, home: Listed, day: Int, reason: Reason, is_undone: Bool) {
  admin.send(Server.dates.set(home.id, march(day), true))
  confirm_day(admin, home.building_id, day)
  wait(48h)
  if is_undone {
    admin.send(Server.reports.set_connected(home.id, march(day), home.building_id, true))
  }

  finish_day(admin, home.building_id, day, reason, "No stove yet")
  if is_undone {
    why = Explanation { reason, remark: "It leaks" }
    admin.send(Server.reports.undo_mark(home.id, march(day), home.building_id, why))
  }
}

fn change_account(admin: TestClient, edit home: Listed) {
  name = "home{home.apartment}"
  if home.account is :none_yet {
    _ = approved(admin, name, home.building_id, home.apartment)
  } else {
    admin.send(Server.people.set_disabled(id_of(admin, name), home.account is :active))
  }

  home.account = if home.account is :active { :disabled } else { :active }
}

// `listed` is in order of building and door.
fn due_a_call(admin: TestClient, listed: [Listed], building: Str) -> List<Text> {
  due = listed.filter_map(home => {
    :held(hold) = page_of(admin, home.id).status else return none
    if home.account is :active or not [home.building[..], "All buildings"].has(building) {
      return none
    }

    some((hold.since, "{home.building} {home.apartment}"))
  })

  due.sorted_by(it => it.0).map(it => it.1)
}

test "the plan lists just the held homes with no active account, oldest hold first" with test_tabs {
  set_time_limit(10m)
  play(() => {
    admin = signed_in("admin")
    saved = admin.send(Server.schedule.get())
    _ = admin.send(Server.schedule.update(Edit.of(saved, Schedule {
      ..saved,
      weekdays: Weekday.all,
    })))

    // These are added in the opposite order to the list's.
    var listed = List<Listed>(), rng = random.new(u64(each(0..16))), today = 1
    for (building, apartments) in [("Oak House", ["3", "1"]), ("Elm Court", ["10", "2"])] {
      building_id = add_building(admin, building)
      for apartment in apartments {
        id = add_home(admin, building_id, apartment, days_waited: 20)
        listed.insert(0, Listed { building, building_id, apartment, id })
      }
    }

    for _ in 0..14 {
      number = rng.below(4)
      home = copy listed[number]
      is_held = page_of(admin, home.id).status is :held(_)
      match rng.below(6) {
        0..=1 => change_account(admin, edit listed[number])
        2..=3 if is_held => release_home(admin, home.id)
        2..=3 => hold_home(admin, home.id)
        _ if is_held => {}
        else => {
          today += 2
          miss_a_visit(admin, home, today, Reason.all[rng.below(3)], is_undone: rng.below(2) == 0)
        }
      }

      // A tab that stayed open would follow changes all through each wait of two days.
      tab = admin.open_tab("/plan")
      for building in ["Oak House", "Elm Court", "All buildings"] {
        tab.type("Building", building)
        expect tab.texts(css(".to-phone .door")) == due_a_call(admin, listed, building)
      }

      tab.close()
    }
  })
}
