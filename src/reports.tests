import test_tabs { css }
import server/scenarios { wait }
import ./calendar { march }
import ./days { Scene, booked_day, listed_ids }
import ./homes
import ./main { play }
import ./neighborhood { confirm_day, home_of, tick }
import ./people { invited }

with scenarios

test "the crew connects one home, and the other goes back in line when they finish" with test_tabs {
  play(() => {
    Scene { admin, ann, elm } = booked_day()
    (crew, _) = invited("cy", :crew)
    wait(48h)
    tab = crew.open_tab("/days/{march(3)}/{elm}")
    for apartment in ["2", "10", "10"] { tab.click("Apartment {apartment} is connected") }
    expect tab.is_visible("1 of 2 connected") and not tab.is_visible(css(".alert"))
    tab.click("Finish the day")
    expect tab.has_text(css("dialog"), "1 home will go back in line")
    tab.click("Finish")
    expect tab.is_visible("No days are confirmed at the moment.")
    expect listed_ids(crew, elm) fails e and e.kind is :forbidden

    expect ann.open_tab("/home").texts(css(".standing dd")) == ["1 of 2", "2 days", "1"]
    office = admin.open_tab("/days")
    expect office.is_visible("Finished") and office.is_visible("1 of 2 connected")
    office.click("Plan")
    expect office.texts(css(".stats dt + dd")) == ["2", "0", "0", "0", "1"]
    office.click("Buildings")
    expect office.texts(css(".status")) == ["1 connected", "0 booked", "2 waiting"]
  })
}

test "a coordinator corrects a finished day, in either direction" with test_tabs {
  play(() => {
    Scene { admin, ann, elm } = booked_day()
    wait(48h)
    admin.send(Server.reports.finish(march(3), elm, Seen.of(listed_ids(admin, elm))))
    tab = admin.open_tab("/days/{march(3)}/{elm}")
    tab.click("Apartment 10 is connected")
    expect ann.open_tab("/home").is_visible("Connected on Wednesday, Mar 3")
    expect tick(ann, [10]) fails e and e.message == "This home is already connected."
    tab.click("Apartment 10 is connected")
    expect home_of(ann).status is :waiting
  })
}

test "correcting a finished day leaves alone a home that has been booked again" {
  play(() => {
    Scene { admin, ann, elm } = booked_day()
    wait(48h)
    admin.send(Server.reports.finish(march(3), elm, Seen.of(listed_ids(admin, elm))))
    confirm_day(admin, elm, 9)
    correcting = Server.reports.set_connected(home_of(ann).id, march(3), elm, each(true, false))
    expect admin.send(correcting) fails e and e.message == "That home is no longer on this list."
    expect home_of(ann).status == :booked(march(9))
  })
}

test "a home isn't connected early, by its resident, or after it has withdrawn" {
  play(() => {
    Scene { admin, ann, elm } = booked_day()
    connecting = Server.reports.set_connected(home_of(ann).id, march(3), elm, true)
    finishing = Server.reports.finish(march(3), elm, Seen.of(listed_ids(admin, elm)))
    expect admin.send(connecting) fails e and e.message == "That day hasn't come yet."
    expect admin.send(finishing) fails e and e.message == "That day hasn't come yet."

    wait(48h)
    expect ann.send(connecting) fails e and e.kind is :forbidden
    tick(ann, [3], is_ticked: false)
    expect admin.send(connecting) fails e and e.message == "That home is no longer on this list."
    expect admin.send(finishing) fails e and e.code == "changed_elsewhere"
  })
}

test "a day on which a home was connected can't be canceled" {
  play(() => {
    Scene { admin, ann, elm } = booked_day()
    wait(48h)
    admin.send(Server.reports.set_connected(home_of(ann).id, march(3), elm, true))
    expect admin.send(Server.days.cancel(march(3), elm, Seen.of(listed_ids(admin, elm)))) fails e
      and e.message == "The crew has already reported on that day."
  })
}

test "a connected home can't be removed until its day is finished" with test_tabs {
  play(() => {
    Scene { admin, ann, elm } = booked_day()
    wait(48h)
    id = home_of(ann).id
    admin.send(Server.reports.set_connected(id, march(3), elm, true))
    removing = Server.homes.remove(id, Seen.of(:connected(march(3))))
    reason = "This home can't be removed until its day is finished, or the record of the crew's trip could be lost."
    expect admin.send(removing) fails e and e.message == reason
    expect admin.send(Server.days.cancel(march(3), elm, Seen.of(listed_ids(admin, elm)))) fails e
      and e.message == "The crew has already reported on that day."
    tab = admin.open_tab("/homes/{id}")
    expect tab.is_visible(reason) and not tab.is_visible("Remove this home")

    missed = listed_ids(admin, elm).filter(it => it != id)
    admin.send(Server.reports.finish(march(3), elm, Seen.of(missed)))
    expect ann.send(removing) fails e
      and e.message == "Only a coordinator can remove a connected home."
    tab.reload()
    tab.click("Remove this home")
    tab.click("Remove")
    expect ann.send(Server.homes.mine()) is none
    expect admin.send(Server.days.list()).map(it => it.phase) == [:finished]
  })
}

test "a past day waits for its report, and its homes can't withdraw meanwhile" with test_tabs {
  play(() => {
    Scene { admin, ann, .. } = booked_day()
    wait(72h)
    expect admin.open_tab("/plan").texts(css(".confirmed .badge")) == ["Not finished"]
    expect ann.open_tab("/home").is_visible("The crew hasn't yet reported how that day went.")
    expect tick(ann, [3], is_ticked: false) fails e and e.message == "That date has passed."
    tick(ann, [10])
    expect home_of(ann).status == :booked(march(3))
  })
}
