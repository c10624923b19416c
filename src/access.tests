import calls { Seen }
import server/access_test { Customer }
import server/scenarios { anonymous }
import server/two_worlds
import ./account { joined, signed_in }
import ./calendar { march }
import ./days
import ./holds
import ./homes
import ./main { play }
import ./moves
import ./neighborhood {
  add_building, add_home, approved, confirm_day, family_in, hold_home, home_of, move_day, set_crews,
  tick,
}
import ./people { invited }
import ./phoning

// This fails if a user can see or change what's another's, or use what's only for staff. It finds
// each export by itself.
test "each route keeps users apart" with scenarios {
  set_time_limit(5m)
  access_test.run(play, set_up_users, [
    :shared("/_calls/account/join"),
    :shared("/_calls/reset/*"),
    :shared_reply("/_calls/homes/building_choices"),
    :shared_input("/_calls/homes/register", "building_id"),
  ])
}

// The test above lets a `:shared` route send anything. This one plays a scene twice, changing only
// a secret, and fails if any route then sends an outsider something different. There are more
// in privacy.tests.
test "only staff can tell what a member's email address is" with scenarios {
  set_time_limit(5m)
  two_worlds.run(play, worlds => {
    (admin, (bo, _)) = (signed_in("admin"), invited("bo"))
    _ = worlds.secretly_either(
      owner: admin,
      outsiders: [bo, anonymous()],
      () => admin.post_call(Server.people.invite("Ann", "ann@example.com", :resident)),
      () => admin.post_call(Server.people.invite("Ann", "amy@example.com", :resident)),
    )
  })
}

// List what a lower role may use after `except`, so that a route that's added later is refused too.
const only_for_admins = """
  /_calls/people/* except /_calls/people/list /_calls/people/invite /_calls/people/withdraw
  /_calls/people/set_disabled
  """

const not_for_the_crew = """
  /_calls/people/* /_calls/buildings/* /_calls/schedule/* /_calls/roster/* /_calls/ranking/*
  /_calls/booking/* /_calls/approvals/* /_calls/days/cancel /_calls/phoning/* /_calls/moves/*
  /_calls/reports/take_back_miss /_calls/holds/* except /_calls/holds/say_ready
  """

// This is called for each of two users, on one server. If the test can't make an export work, it
// prints a line to add here, and a release waits for that.
fn set_up_users(name: Str) -> Customer {
  (user, signed_out, admin) = (joined(name), joined("old-{name}"), signed_in("admin"))
  expect signed_out.post("/_calls/sign_out", "").status() == 204
  ((clerk, _), (leaver, leaver_id)) =
    (invited("clerk-{name}", :coordinator), invited("left-{name}", :coordinator))
  (fitter, _) = invited("fitter-{name}", :crew)

  building_id = add_building(admin, "{name} Court")
  user.send(Server.homes.register(family_in(name), building_id))
  held = approved(admin, "held-{name}", building_id, "3-{name}")
  hold_home(admin, home_of(held).id, "No stove yet at {name}'s")
  held.send(Server.holds.say_ready(home_of(held).id))
  hold_home(admin, add_home(admin, building_id, "4-{name}"), "No meter yet at {name}'s")
  tick(user, [9])
  set_crews(admin, 2)
  home_id = add_home(admin, building_id, "2-{name}", days_waited: 20, ticks: [8, 10])
  confirm_day(admin, building_id, 8)
  admin.send(Server.days.cancel(march(8), building_id, Seen.of([home_id])))
  confirm_day(admin, building_id, 10)
  _ = admin.send(Server.moves.review(march(10), building_id, march(8)))
  move_day(admin, building_id, 10, 8)
  _ = admin.send(Server.days.work_list(march(8), building_id))
  _ = admin.send(Server.phoning.about_day(march(8), building_id))
  Customer {
    people: [user, held],
    staff: [copy admin, copy clerk],  // They may see every user's data.
    staff_only: [
      "/_calls/people/*", "/_calls/buildings/*", "/_calls/schedule/*", "/_calls/roster/*",
      "/_calls/reports/*", "/_calls/days/*", "/_calls/ranking/*", "/_calls/booking/*",
      "/_calls/approvals/*", "/_calls/holds/hold", "/_calls/holds/release",
      "/_calls/holds/requests", "/_calls/holds/turn_down", "/_calls/phoning/*",
      "/_calls/moves/*",
    ],
    refused: [
      (signed_out, "/_calls/account/my_name"),
      (clerk, only_for_admins),
      (fitter, not_for_the_crew),
    ],
    leavers: [(leaver, admin.new_call(Server.people.set_disabled(leaver_id, true)))],
  }
}
