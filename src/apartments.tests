import calls { Edit, Seen }
import random
import test_tabs
import unicode
import server/scenarios
import ./account { signed_in }
import ./calendar { march }
import ./dates
import ./homes
import ./main { play }
import ./model { Household }
import ./neighborhood {
  add_building, add_home, approve_latest, approved, confirm_day, family_in, home_of, page_of,
  registered, set_household,
}
import ./roster
import ./scenes { Twins, restart_on_twins }

with scenarios

const already_listed = "That apartment is already listed in this building."

test "another spelling of 4B can't be added, and is handed 4B when it's approved" {
  play(() => {
    admin = signed_in("admin")
    elm = add_building(admin)
    id = add_home(admin, elm, "4B", days_waited: 5)
    for spelled in ["4-B", "#4B", "04B", "Apt. 4B", "unit 4 b"] {
      expect add_home(admin, elm, spelled) fails e and e.message == already_listed
    }

    expect home_of(approved(admin, "ann", elm, "Apt 4B")).id == id
    expect admin.send(Server.roster.list()).size == 1
  })
}

test "apartments differ by their letters and numbers, and by where two numbers are divided" {
  play(() => {
    admin = signed_in("admin")
    elm = add_building(admin)
    for apartment in ["4B", "B4", "40B", "1-12", "112", "11-2", "Flat", "Unit"] {
      _ = add_home(admin, elm, apartment)
    }

    for spelled in ["1 12", "1/012", " FLAT"] {
      expect add_home(admin, elm, spelled) fails e and e.message == already_listed
    }
  })
}

test "buildings' names differ by their marks, zeros and opening words" {
  play(() => {
    admin = signed_in("admin")
    for name in ["4B", "4-B", "04B", "Unit 4B"] { _ = add_building(admin, name) }
    expect add_building(admin, "4 b") fails e
      and e.message == "Another building already has that name."
  })
}

// ## Homes that an earlier release told apart

test "saved homes that now match can each be ticked, booked and edited" {
  play(() => {
    Twins { admin, elm, ids } = restart_on_twins()
    for id in ids { admin.send(Server.dates.set(id, march(8), true)) }
    confirm_day(admin, elm, 8)
    for id in ids {
      set_household(admin, id, Household { ..page_of(admin, id).household, phone: "777" })
    }

    expect admin.send(Server.roster.list()).map(it => "{it.apartment} {it.phone} {it.stage.name}")
      == ["4B 777 booked", "Apt 4B 777 booked"]
  })
}

test "a registration that matches several homes waits until one is left" with test_tabs {
  play(() => {
    Twins { admin, elm, ids } = restart_on_twins()
    ann = registered("ann", elm, "4-B")
    refusal = "Several homes have that apartment: 4B, Apt 4B. Rename or remove the extra ones."
    expect approve_latest(admin) fails e and e.message == refusal
    tab = admin.open_tab("/homes")
    expect tab.is_visible(refusal) and not tab.is_visible("Approve Elm Court 4-B")

    if each(true, false) {
      admin.send(Server.homes.remove(ids[1], Seen.of(:waiting)))
    } else {
      _ = admin.send(Server.homes.update(ids[1], Edit.of(family_in("Apt 4B"), family_in("4C"))))
    }

    tab.reload()
    tab.click("Approve Elm Court 4-B")
    expect home_of(ann).id == ids[0]
  })
}

// ## Generated doors

// Few enough that doors are often alike. "1" and "12" can be run together as "11" and "2" can.
table Part | text: Str | is_number: Bool {
  b        | "b"       | false
  e_acute  | "é"       | false
  zero     | "0"       | true
  one      | "1"       | true
  two      | "2"       | true
  eleven   | "11"      | true
  twelve   | "12"      | true
}

type Parts = List<Part> where 1 <= it.size <= 3
type Doors = List<Parts> where it.size <= 8

// Writes a door in one of the ways that people do.
fn spelled(door: Parts, edit rng: random.Rng) -> Text {
  (openings, gaps) = (["", "", "Apt", "APT.", "Flat", "#unit"], [" ", "-", "/", ".", "#", "–"])
  var name =
    Text(if door.size < 3 and rng.below(6) == 0 { "Apartment" } else { openings[rng.below(6)] })
  for i, part in door {
    needs_gap = if i == 0 { not part.is_number } else { part.is_number and door[i - 1].is_number }
    if needs_gap or rng.below(2) == 0 { name.add(gaps[rng.below(gaps.size)]) }
    if part.is_number and rng.below(2) == 0 { name.add("0") }
    name.add(if rng.below(2) == 0 { unicode.upper(part.text) } else { Text(part.text) })
  }

  name
}

test "each door is in line just once, however it's spelled" (doors: Doors, seed: u64) {
  set_time_limit(5m)
  play(() => {
    admin = signed_in("admin")
    elm = add_building(admin)
    var rng = random.new(seed), listed = Set<List<Part>>()
    for door in doors {
      for _ in 0..2 {
        name = spelled(door, edit rng)
        if listed.add(door) {
          _ = add_home(admin, elm, name)
        } else {
          expect add_home(admin, elm, name) fails e and e.message == already_listed
        }
      }
    }

    door = doors.last() else return
    (spare, name) = (add_home(admin, elm, "Attic"), spelled(door, edit rng))
    moving = Server.homes.update(spare, Edit.of(family_in("Attic"), family_in(name)))
    expect admin.send(moving) fails e and e.message == already_listed
    _ = approved(admin, "ann", elm, spelled(door, edit rng))
    expect admin.send(Server.roster.list()).size == listed.size + 1
  })
}
