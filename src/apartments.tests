import server/scenarios
import ./account { signed_in }
import ./main { play }
import ./neighborhood { add_building, add_home, approved, home_of }
import ./roster

with scenarios

const already_listed = "That apartment is already listed in this building."

test "another spelling of 4B can't be added, and is handed 4B when it's approved" {
  play(() => {
    admin = signed_in("admin")
    elm = add_building(admin)
    id = add_home(admin, elm, "4B", days_waited: 5)
    for spelled in ["4-B", "#4B", "04B", "Apt. 4B", "unit 4 b"] {
      expect add_home(admin, elm, spelled) fails e and e.message == already_listed
    }

    expect home_of(approved(admin, "ann", elm, "Apt 4B")).id == id
    expect admin.send(Server.roster.list()).size == 1
  })
}

test "apartments differ by their letters and numbers, and by where two numbers are divided" {
  play(() => {
    admin = signed_in("admin")
    elm = add_building(admin)
    for apartment in ["4B", "B4", "40B", "1-12", "112", "11-2", "Flat", "Unit"] {
      _ = add_home(admin, elm, apartment)
    }

    for spelled in ["1 12", "1/012", " FLAT"] {
      expect add_home(admin, elm, spelled) fails e and e.message == already_listed
    }
  })
}

test "buildings' names differ by their marks, zeros and opening words" {
  play(() => {
    admin = signed_in("admin")
    for name in ["4B", "4-B", "04B", "Unit 4B"] { _ = add_building(admin, name) }
    expect add_building(admin, "4 b") fails e
      and e.message == "Another building already has that name."
  })
}
