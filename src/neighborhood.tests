// Helpers that fill a scene with buildings and homes, act on them and read them back.
import calls { Edit, ExportCall, Seen }
import tasks
import test_tabs { BrowserTab, css }
import server/scenarios { TestClient }
import ./account { joined }
import ./approvals { Applicant }
import ./booking
import ./buildings { Details }
import ./calendar { march }
import ./dates
import ./days
import ./holds
import ./homes { HomePage }
import ./model { Hold, Household, Limits, Reason, Schedule }
import ./moves
import ./reports { Explanation }
import ./roster
import ./schedule

// A day here needs two homes and holds three, and a home is overdue after ten days.
pub fn add_building(admin: TestClient, name: Str = "Elm Court", min_homes: Int = 2) -> Text {
  limits = Limits { min_homes, max_homes: 3, max_wait_days: 10 }
  admin.send(Server.buildings.add(Details { name, address: "", limits }))
}

pub fn family_in(apartment: Str) -> Household {
  Household { apartment, contact_name: "Family {apartment}", phone: "555-{apartment}", note: "" }
}

// Returns a new resident, whose home hasn't been approved.
pub fn registered(name: Str, building_id: Str, apartment: Str) -> TestClient {
  resident = joined(name)
  resident.send(Server.homes.register(family_in(apartment), building_id))
  resident
}

pub fn approved(admin: TestClient, name: Str, building_id: Str, apartment: Str) -> TestClient {
  resident = registered(name, building_id, apartment)
  approve_latest(admin)
  resident
}

pub fn approve_latest(admin: TestClient) {
  pending = admin.send(Server.approvals.list())
  admin.send(Server.approvals.approve(Seen.of(pending[pending.size - 1])))
}

pub fn applicant_of(admin: TestClient, resident: TestClient) -> Applicant {
  id = home_of(resident).id
  admin.send(Server.approvals.list()).first_where(it => it.id == id)
    else panic("they aren't waiting for approval")
}

// Returns the call that the approvals would make for this resident if they were opened now.
pub fn approval(admin: TestClient, resident: TestClient) -> ExportCall<()> {
  Server.approvals.approve(Seen.of(applicant_of(admin, resident)))
}

pub fn set_household(writer: TestClient, home_id: Str, household: Household) {
  saved = page_of(writer, home_id).household
  _ = writer.send(Server.homes.update(home_id, Edit.of(saved, household)))
}

pub fn home_of(resident: TestClient) -> HomePage {
  resident.send(Server.homes.mine()) else panic("they have no home")
}

// Adds an approved home that has no account, and returns its id. `ticks` are days of March.
pub fn add_home(
  admin: TestClient,
  building_id: Str,
  apartment: Str,
  days_waited: Int = 0,
  ticks: [Int] = [],
) -> Text {
  since = march(1).plus_days(-days_waited)
  id = admin.send(Server.roster.add(family_in(apartment), building_id, since))
  for day in ticks { admin.send(Server.dates.set(id, march(day), true)) }
  id
}

// Apartments 1 and 2 have waited 5 days, and have ticked March 8, 10 and 15. Returns their ids.
pub fn add_two_homes(admin: TestClient, building_id: Str) -> List<Text> {
  ["1", "2"].map(it => add_home(admin, building_id, it, days_waited: 5, ticks: [8, 10, 15]))
}

pub fn tick(resident: TestClient, days: [Int], is_ticked: Bool = true) {
  id = home_of(resident).id
  for day in days { resident.send(Server.dates.set(id, march(day), is_ticked)) }
}

// Returns the days of March that a home has ticked.
pub fn ticks_on(page: HomePage) -> List<Int> {
  page.dates.filter(it => it.is_ticked).map(it => Int(it.date.day))
}

// Returns the call that the review screen would make if it were opened now.
pub fn confirmation(admin: TestClient, building_id: Str, day: Int) -> ExportCall<()> {
  proposal = admin.send(Server.booking.review(march(day), building_id))
  Server.booking.confirm(march(day), building_id, Seen.of(proposal.terms))
}

pub fn confirm_day(admin: TestClient, building_id: Str, day: Int) {
  admin.send(confirmation(admin, building_id, day))
}

// Returns the ids of the homes on a day's work list.
pub fn listed_ids(reader: TestClient, building_id: Str, day: Int) -> List<Text> {
  reader.send(Server.days.work_list(march(day), building_id)).visits.map(it => it.home_id)
}

// Returns the call that would cancel a day with the homes that it has now.
pub fn cancellation(admin: TestClient, building_id: Str, day: Int) -> ExportCall<()> {
  Server.days.cancel(march(day), building_id, Seen.of(listed_ids(admin, building_id, day)))
}

pub fn cancel_day(admin: TestClient, building_id: Str, day: Int) {
  admin.send(cancellation(admin, building_id, day))
}

// Returns the call that would move a day with the homes that it has now.
pub fn moving(admin: TestClient, building_id: Str, day: Int, new_day: Int) -> ExportCall<()> {
  seen = Seen.of(listed_ids(admin, building_id, day))
  Server.moves.move(march(day), building_id, march(new_day), seen)
}

pub fn move_day(admin: TestClient, building_id: Str, day: Int, new_day: Int) {
  admin.send(moving(admin, building_id, day, new_day))
}

// Returns the call that would finish a day now, with one explanation for each home that's missed.
pub fn finishing(
  crew: TestClient,
  building_id: Str,
  day: Int,
  reason: Reason = :out_of_time,
  remark: Str = "",
) -> ExportCall<()> {
  visits = crew.send(Server.days.work_list(march(day), building_id)).visits
  missed = visits.filter(it => not it.is_connected).map(it => it.home_id)
  explanations = Map.of(missed, id => (id, Explanation { reason, remark }))
  Server.reports.finish(march(day), building_id, Seen.of(missed), explanations)
}

pub fn finish_day(
  crew: TestClient,
  building_id: Str,
  day: Int,
  reason: Reason = :out_of_time,
  remark: Str = "",
) {
  crew.send(finishing(crew, building_id, day, reason, remark))
}

// Returns the call that agreeing would make, if a home's box on a finished day were tapped now.
pub fn correction(admin: TestClient, home_id: Str, building_id: Str, day: Int) -> ExportCall<()> {
  visits = admin.send(Server.days.work_list(march(day), building_id)).visits
  shown = visits.first_where(it => it.home_id == home_id)?.correction else panic("it wasn't missed")
  Server.reports.take_back_miss(home_id, march(day), building_id, Seen.of(shown))
}

pub fn page_of(reader: TestClient, home_id: Str) -> HomePage {
  reader.send(Server.homes.get(home_id))
}

// Returns what the calendar says of a day in March.
pub fn tile(tab: BrowserTab, day: Int) -> Text {
  words = tab.texts(css("#on-{march(day)} .outlook, #on-{march(day)} .neighbors"))
  words.filter(it => not it.is_empty()).join(", ").replace(" can be home", "")
}

pub fn booked_apartments(admin: TestClient) -> List<Text> {
  admin.send(Server.roster.list()).filter(it => it.stage is :booked).map(it => it.apartment)
}

pub fn hold_home(admin: TestClient, home_id: Str, remark: Str = "Meter is missing") {
  admin.send(Server.holds.hold(home_id, remark))
}

pub fn hold_on(page: HomePage) -> Hold {
  :held(hold) = page.status else panic("it isn't on hold")
  hold
}

pub fn release_home(admin: TestClient, home_id: Str) {
  admin.send(Server.holds.release(home_id, Seen.of(hold_on(page_of(admin, home_id)))))
}

pub fn set_crews(admin: TestClient, crews: Int) {
  saved = admin.send(Server.schedule.get())
  _ = admin.send(Server.schedule.update(Edit.of(saved, Schedule { ..saved, crews })))
}

pub fn set_time_zone(admin: TestClient, time_zone: Str) {
  saved = admin.send(Server.schedule.get())
  _ = admin.send(Server.schedule.update(Edit.of(saved, Schedule { ..saved, time_zone })))
}

// Has each client send its call at once, and returns the status of each reply. The simulation runs
// the test again with the calls in other orders.
pub fn race(entries: [(TestClient, ExportCall<()>)]) -> List<Int> {
  simulate(only: [], () => tasks.map_index(entries.size, i => {
    (client, call) = entries[i]
    client.post_call(call).status()
  }))
}
