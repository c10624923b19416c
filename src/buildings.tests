import test_tabs { css }
import server/scenarios
import ./account { signed_in }
import ./calendar { march }
import ./dates
import ./homes
import ./main { play }
import ./neighborhood { add_building, add_home, confirm_day, registered }

with scenarios

test "a coordinator adds, edits and removes a building" with test_tabs {
  play(() => {
    tab = signed_in("admin").open_tab("/buildings")
    tab.click("Add a building")
    tab.type("Name", "Elm Court")
    tab.type("Fewest homes worth a trip", "3")
    tab.click("Add building")
    expect tab.texts(css(".facts dd")) == ["3", "8", "45 days"]

    tab.click("Edit Elm Court")
    tab.type("Most homes in a day", "5")
    tab.type("Maximum wait, in days", "20")
    tab.click("Save")
    expect tab.texts(css(".facts dd")) == ["3", "5", "20 days"]

    tab.click("Remove Elm Court")
    tab.click("Remove")
    expect tab.count(css(".building")) == 0
  })
}

test "a minimum above the maximum is explained, and isn't saved" with test_tabs {
  play(() => {
    admin = signed_in("admin")
    tab = admin.open_tab("/buildings")
    tab.click("Add a building")
    tab.type("Name", "Elm Court")
    tab.type("Fewest homes worth a trip", "9")
    tab.click("Add building")
    expect tab.is_visible("The fewest homes can't be more than the most.")
    expect admin.send(Server.buildings.list()).is_empty()
  })
}

test "two buildings can't have one name, however it's spelled" {
  play(() => {
    admin = signed_in("admin")
    _ = admin.send(Server.buildings.add(Details { name: "Elm Court", address: "" }))
    expect admin.send(Server.buildings.add(Details { name: " elm  COURT", address: "" })) fails e
      and e.message == "Another building already has that name."
  })
}

test "each building shows how far along its own approved homes are" with test_tabs {
  play(() => {
    admin = signed_in("admin")
    (oak, elm) = (add_building(admin, "Oak House"), add_building(admin))
    for apartment in ["1", "2", "3", "4"] { _ = add_home(admin, elm, apartment, ticks: [8]) }
    _ = registered("ann", oak, "1")
    confirm_day(admin, elm, 8)
    tab = admin.open_tab("/buildings")
    expect tab.texts(css(".status"))
      == ["0 connected", "3 booked", "1 waiting", "0 connected", "0 booked", "0 waiting"]
    expect tab.attribute(css(".building:first-child .progress"), "viewBox") == "0 0 4 1"
    expect tab.attribute(css(".building:first-child .booked"), "width") == "3"
  })
}

test "a building with a confirmed day stays listed, even once its homes have gone" {
  play(() => {
    admin = signed_in("admin")
    elm = add_building(admin, min_homes: 1)
    id = add_home(admin, elm, "1", ticks: [8])
    confirm_day(admin, elm, 8)
    admin.send(Server.dates.set(id, march(8), false))
    admin.send(Server.homes.remove(id, Seen.of(:waiting)))
    seen = Seen.of(admin.send(Server.buildings.list())[0].building)
    expect admin.send(Server.buildings.remove(elm, seen)) fails e
      and e.message == "This building has a confirmed or finished day, so it has to stay."
  })
}
