// One home, for its resident or for a coordinator.
import calls
import widgets/dialog
import ../../src/homes { HomePage }
import ./date_grid { DateGrid }
import ./hold_forms { HoldButton, HoldDecisions }
import ./home_status { HomeStatus }
import ./household_forms { HouseholdEditor, RegisterForm, WaitEditor }
import ./layout { Shell }
import ./reasons { MissList }
import ./withdrawals { BookingWarnings, dates_of, discard_notice }
import ./words { days_text, homes_text }

view MyHomeScreen() at "/home" in Shell {
  live mine = await Server.homes.mine()
  live buildings = await Server.homes.building_choices()

  <title>"My home"</title>
  if @mine is some(home) {
    <HomeView home={home} key={home.id}/>
  } else {
    <RegisterForm buildings={@buildings}/>
  }
}

view HomeScreen(id: Text) at "/homes/{id}" in Shell {
  live home = await Server.homes.get(id)

  <title>"Apartment {@home.household.apartment}"</title>
  <HomeView home={@home}/>
}

view HomeView(home: HomePage) {
  <header>
    <hgroup>
      <h1>"Apartment {home.household.apartment}"</h1>
      <p>{home.building}</p>
    </hgroup>
    if home.standing is some(standing) and home.status is not :connected(_) {
      <dl class="facts standing">
        <div><dt>"Place in line"</dt><dd>"{standing.place} of {standing.in_line}"</dd></div>
        <div><dt>"Waited"</dt><dd>{days_text(home.days_waited)}</dd></div>
        <div><dt>"Neighbors connected"</dt><dd>{standing.connected}</dd></div>
      </dl>
    } else if home.status is :held(_) {
      <dl class="facts standing">
        <div><dt>"Waited"</dt><dd>{days_text(home.days_waited)}</dd></div>
      </dl>
    }
  </header>
  <HomeStatus home={home}/>
  if home.may_hold_or_release and home.status is :held(hold) {
    <div class="row">
      <HoldDecisions home_id={home.id} name="apartment {home.household.apartment}" hold={hold}/>
    </div>
  }
  <BookingWarnings withdrawals={home.withdrawals}/>
  if home.status is not :connected(_) {
    <section>
      <hgroup>
        <h2>
          if home.status is :booked(_) {
            "Other dates, in case that one falls through"
          } else {
            "When can someone be home?"
          }
        </h2>
        <p>
          "Neighbors only see counts, never who ticked a date. A day holds {homes_text(home.limits.max_homes)}, and those who have waited longest go first."
        </p>
      </hgroup>
      <DateGrid home_id={home.id} choices={home.dates}/>
    </section>
  }
  if not home.misses.is_empty() {
    <section><h2>"Missed visits"</h2><MissList misses={home.misses}/></section>
  }
  <HomeDetails home={home}/>
}

view HomeDetails(home: HomePage) {
  live decision = calls.deciding_on(home.status)
  var is_editing = false
  var is_correcting = false

  action remove() {
    skip if running

    discarding = dates_of(home.withdrawals)
    detail = "Its dates and its place in line will be lost. {discard_notice(discarding)}"
    if await dialog.confirm("Remove this home?", detail, accept: "Remove", is_destructive: true) {
      await Server.homes.remove(home.id, @decision.seen, discarding)
    }
  }

  <section class="home-details">
    <h2>"Details for the crew"</h2>
    <dl class="facts">
      <div><dt>"Who to ask for"</dt><dd>{home.household.contact_name}</dd></div>
      <div><dt>"Phone"</dt><dd>{home.household.phone}</dd></div>
      if not home.household.note.is_blank() {
        <div><dt>"Note"</dt><dd>{home.household.note}</dd></div>
      }
    </dl>
    <div class="row">
      <button on.click={@is_editing = true}>"Edit details"</button>
      if home.may_correct_wait {
        <button on.click={@is_correcting = true}>"Correct the wait"</button>
      }
      if home.may_hold_or_release and home.status is :waiting { <HoldButton home_id={home.id}/> }
      if home.removal_refusal is none {
        <button class="ghost" on.click={remove()}>"Remove this home"</button>
      }
    </div>
    if home.removal_notice is some(notice) { <p class="muted">{notice}</p> }
    if @is_editing {
      <HouseholdEditor home={home} on.close={@is_editing = false}/>
    }
    if @is_correcting {
      <WaitEditor home={home} on.close={@is_correcting = false}/>
    }
  </section>
}
