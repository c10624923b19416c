import calls { Edit }
import test_tabs { css }
import server/scenarios
import ./account { signed_in }
import ./homes
import ./main { play }
import ./neighborhood {
  add_building, add_home, approval, approved, family_in, home_of, registered, tick, ticks_on,
}
import ./roster

with scenarios

test "a coordinator approves one home and declines another" with test_tabs {
  play(() => {
    admin = signed_in("admin")
    elm = add_building(admin)
    (ann, mal) = (registered("ann", elm, "1"), registered("mal", elm, "99"))
    tab = admin.open_tab("/homes")
    tab.click("Approve Elm Court 1")
    tab.click("Decline Elm Court 99")
    tab.click("Decline")
    expect tab.texts(css(".row-link")) == ["1"] and not tab.is_visible(css(".applicants"))
    expect home_of(ann).status is :waiting and mal.send(Server.homes.mine()) is none
  })
}

test "a household that phoned first keeps its place and its dates when it joins" {
  play(() => {
    admin = signed_in("admin")
    elm = add_building(admin)
    id = add_home(admin, elm, "4B", days_waited: 7, ticks: [8, 9])
    ann = registered("ann", elm, "4b")
    tick(ann, [9, 10])
    admin.send(approval(admin, ann))

    home = home_of(ann)
    expect ticks_on(home) == [8, 9, 10]
    expect home.id == id and home.days_waited == 7
    expect admin.send(Server.roster.list()).map(row => row.dates_ticked) == [3]
  })
}

test "a second account for one apartment can't be approved" with test_tabs {
  play(() => {
    admin = signed_in("admin")
    elm = add_building(admin)
    (_, mal) = (approved(admin, "ann", elm, "1"), registered("mal", elm, "1"))
    expect not admin.open_tab("/homes").is_visible("Approve Elm Court 1")
    expect admin.send(approval(admin, mal)) fails e
      and e.message == "Another account already has that apartment."
  })
}

test "an approval is for the apartment that the coordinator saw, and only they can give it" {
  play(() => {
    admin = signed_in("admin")
    ann = registered("ann", add_building(admin), "1")
    (id, approving) = (home_of(ann).id, approval(admin, ann))
    expect ann.send(approving) fails e and e.kind is :forbidden

    _ = ann.send(Server.homes.update(id, Edit.of(family_in("1"), family_in("2"))))
    expect admin.send(approving) fails e and e.code == "changed_elsewhere"

    admin.send(approval(admin, ann))
    expect ann.send(Server.homes.update(id, Edit.of(family_in("2"), family_in("3")))) fails e
      and e.kind is :forbidden
  })
}

test "an approval is refused as out of date if the apartment has been listed or taken since" {
  play(() => {
    admin = signed_in("admin")
    elm = add_building(admin)
    approving = approval(admin, registered("ann", elm, "1"))
    if each(true, false) {
      _ = add_home(admin, elm, "1")
    } else {
      _ = approved(admin, "bo", elm, "1")
    }

    expect admin.send(approving) fails e and e.code == "changed_elsewhere"
  })
}

test "floor 11, door 2 isn't handed the home on floor 1, door 12" {
  play(() => {
    admin = signed_in("admin")
    elm = add_building(admin)
    id = add_home(admin, elm, "1 12", days_waited: 7, ticks: [8])
    ann = approved(admin, "ann", elm, "11 2")
    expect home_of(ann).id != id
    expect admin.send(Server.roster.list()).map(row => row.apartment) == ["1 12", "11 2"]
  })
}
