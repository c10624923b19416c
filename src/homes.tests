import test_tabs { css }
import server/scenarios { anonymous }
import ./account { joined, signed_in }
import ./main { play }
import ./neighborhood { add_building, home_of, family_in, registered }
import ./buildings

with scenarios

test "a resident registers a home, edits its details and removes it" with test_tabs {
  play(() => {
    tab = joined("ann").open_tab("/")
    expect tab.has_text(css("main"), "The coordinator hasn't listed any buildings yet.")
    _ = add_building(signed_in("admin"))
    tab.reload()
    tab.type("Building", "Elm Court")
    tab.type("Apartment", "4B")
    tab.type("Who to ask for", "Ann")
    tab.type("Phone", "555-0101")
    tab.click("Register my home")
    expect tab.is_visible("Apartment 4B") and tab.is_visible("Elm Court")

    tab.click("Edit details")
    tab.type("Note for the crew", "Knock twice")
    tab.click("Save")
    expect tab.texts(css(".home-details dd")) == ["Ann", "555-0101", "Knock twice"]

    tab.click("Remove this home")
    tab.click("Remove")
    expect tab.is_visible("Register my home")
  })
}

test "an account has one home, in a building that's listed" {
  play(() => {
    elm = add_building(signed_in("admin"))
    expect registered("ann", elm, "1").send(Server.homes.register(family_in("2"), elm)) fails e
      and e.message == "You've already registered a home."
    expect joined("bo").send(Server.homes.register(family_in("2"), "nowhere")) fails e
      and e.message == "Choose a building from the list."
  })
}

test "a neighbor can't change or remove a home" {
  play(() => {
    elm = add_building(signed_in("admin"))
    (id, bo) = (home_of(registered("ann", elm, "1")).id, registered("bo", elm, "2"))
    change = Edit.of(family_in("1"), family_in("9"))
    expect bo.send(Server.homes.update(id, change)) fails e and e.kind is :not_found
    expect bo.send(Server.homes.remove(id, Seen.of(:pending))) fails e and e.kind is :not_found
    expect anonymous().send(Server.homes.mine()) fails e and e.kind is :signed_out
  })
}

test "a building that has homes can't be removed" {
  play(() => {
    admin = signed_in("admin")
    elm = add_building(admin)
    _ = registered("ann", elm, "1")
    seen = Seen.of(admin.send(Server.buildings.list())[0].building)
    expect admin.send(Server.buildings.remove(elm, seen)) fails e
      and e.message == "This building still has homes. Remove those first."
  })
}
