// The coordinator's first screen, which ranks the days that they could confirm.
import extra/data_table
import ../../src/days
import ../../src/holds { HeldHome }
import ../../src/homes
import ../../src/phoning
import ../../src/ranking { Prospect }
import ../../src/roster { Stage, Totals }
import ./days_screen { DayRows }
import ./hold_forms { HoldDecisions }
import ./layout { Shell }
import ./parts { DateLeaf, Places }
import ./reasons { WhyHeld }
import ./words { day_name, days_text, homes_text }

view PlanScreen(edit building: Text = "", edit show: ranking.ListSize = 8) at "/plan" in Shell {
  live plan = await Server.ranking.plan(@building, @show)
  live buildings = await Server.homes.building_choices()
  live confirmed = await Server.days.list()
  live ready = await Server.holds.requests(@building)
  live to_phone = await Server.phoning.held_homes(@building)
  live troubled = @confirmed.filter(day => day.is_short or day.phase is :to_report)

  <title>"Plan"</title>
  <header>
    <hgroup>
      <h1>"Plan the next day"</h1>
      <p>"The days that would serve the most waiting homes come first."</p>
    </hgroup>
    <select aria-label="Building" value={edit @building}>
      <option value="">"All buildings"</option>
      for choice in @buildings { <option value={choice.id}>{choice.name}</option> }
    </select>
  </header>
  if @buildings.is_empty() {
    <FirstSteps/>
    return
  }
  <Figures totals={@plan.totals}/>
  if not @troubled.is_empty() {
    <section>
      <h2>"Confirmed days that need you"</h2>
      <DayRows summaries={@troubled}/>
    </section>
  }
  if not @ready.is_empty() { <Requests ready={@ready}/> }
  if not @to_phone.is_empty() { <HomesToPhone to_phone={@to_phone}/> }
  <div class="columns">
    <section class="wide">
      <h2>"Possible days"</h2>
      if @plan.ranked.is_empty() { <p class="empty">"No date has enough homes yet."</p> }
      <ol class="list ranked">
        for i, day in @plan.ranked key "{day.date}/{day.building_id}" {
          <PossibleDay day={day} is_best={i == 0}/>
        }
      </ol>
      if @plan.possible_days > @plan.ranked.size and ranking.ListSize.of(@show + 20) is some(more) {
        <div>
          <button on.click={@show = more}>"Show more of the {@plan.possible_days}"</button>
        </div>
      }
    </section>
    <NearMisses prospects={@plan.nearly}/>
  </div>
}

view FirstSteps() {
  <div class="card stack short-form">
    <h2>"Getting started"</h2>
    <ol>
      <li><a href="/schedule">"Set your time zone"</a> " and the days that the crew works."</li>
      <li><a href="/buildings">"List the buildings"</a> ", each with its limits for a day."</li>
      <li>"Give residents this site's address, and approve their homes as they register."</li>
    </ol>
  </div>
}

view Figures(totals: Totals) {
  <dl class="stats">
    <div><dt>"Waiting"</dt><dd>{totals.waiting}</dd></div>
    <div>
      <dt>"Of those, overdue"</dt><dd class.warning={totals.overdue > 0}>{totals.overdue}</dd>
      if totals.overdue > 0 {
        <dd><a href="/homes?filter={only(:overdue)}">"See all overdue homes"</a></dd>
      }
    </div>
    <div>
      <dt>"On hold"</dt><dd>{totals.held}</dd>
      if totals.held > 0 {
        <dd><a href="/homes?filter={only(:held)}">"See all homes on hold"</a></dd>
      }
    </div>
    <div><dt>"Booked"</dt><dd>{totals.booked}</dd></div>
    <div><dt>"Connected"</dt><dd>{totals.connected}</dd></div>
  </dl>
  if totals.pending > 0 {
    <p class="alert primary"><a href="/homes">"{homes_text(totals.pending)} to approve"</a></p>
  }
}

fn only(stage: Stage) -> Text {
  data_table.Query {}.with_filter_value("stage", stage.name).filter
}

view Requests(ready: List<HeldHome>) {
  <section>
    <h2>"Held homes that say they're ready"</h2>
    <ol class="list requests">
      for home in ready {
        name = "{home.building} {home.apartment}"
        <li>
          <div><a href="/homes/{home.id}">{name}</a><small><WhyHeld hold={home.hold}/></small></div>
          <HoldDecisions home_id={home.id} name={name} hold={home.hold}/>
        </li>
      }
    </ol>
  </section>
}

view HomesToPhone(to_phone: List<HeldHome>) {
  <section>
    <hgroup>
      <h2>"Held homes to phone"</h2>
      <p>"They have no active account, so they get no email and can't say that they're ready."</p>
    </hgroup>
    <ol class="list to-phone">
      for home in to_phone {
        <li>
          <div>
            <a class="door" href="/homes/{home.id}">"{home.building} {home.apartment}"</a>
            <small>
              "On hold since {day_name(home.hold.since)} · " <WhyHeld hold={home.hold}/>
            </small>
            <small>"{home.contact_name} · " <a href="tel:{home.phone}">{home.phone}</a></small>
          </div>
        </li>
      }
    </ol>
  </section>
}

view PossibleDay(day: Prospect, is_best: Bool) {
  <li class="day-row">
    <DateLeaf date={day.date}/>
    <div class="day-summary">
      <strong>"{homes_text(day.homes)} at {day.building}"</strong>
      <Places taken={day.already_booked} added={day.homes} total={day.max_homes}/>
      <span class="notes">
        <span class="muted">"Longest wait {days_text(day.longest_wait)}"</span>
        if day.overdue > 0 { <span class="badge warning">"{day.overdue} overdue"</span> }
        if day.already_booked > 0 {
          <span class="badge primary">"Adds to {day.already_booked} booked"</span>
        }
      </span>
    </div>
    <a
      class="button"
      class.primary={is_best}
      href="/plan/{day.date}/{day.building_id}"
      aria-label="Review {day.building} on {day_name(day.date)}"
    >
      "Review"
    </a>
  </li>
}

view NearMisses(prospects: List<Prospect>) {
  <section>
    <h2>"Nearly there"</h2>
    if prospects.is_empty() {
      <p class="muted">"Dates that need a few more homes will show here."</p>
    }
    <ul class="list nearly">
      for day in prospects key "{day.date}/{day.building_id}" {
        <li>
          <div>
            <a href="/plan/{day.date}/{day.building_id}">{day.building}</a>
            <small>{day_name(day.date)}</small>
          </div>
          <span class="badge">"Needs {day.homes_short} more"</span>
        </li>
      }
    </ul>
  </section>
}
