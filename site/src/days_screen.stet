// The confirmed days, for coordinators and the crew.
import ../../src/days { Phase, Summary }
import ./layout { Shell }
import ./parts { DateLeaf, Places }
import ./words { day_name, homes_text }

view DaysScreen() at "/days" in Shell {
  live all_days = await Server.days.list()

  <title>"Days"</title>
  <h1>"Confirmed days"</h1>
  if @all_days.is_empty() { <p class="empty">"No days are confirmed at the moment."</p> }
  for phase in Phase.all {
    group = @all_days.filter(day => day.phase == phase)
    if group.is_empty() { continue }
    <section>
      <h2>{heading_of(phase)}</h2>
      <DayRows summaries={if phase is :finished { group.reversed() } else { group }}/>
    </section>
  }
}

table heading_of(phase: Phase) -> Str {
  :today     => "Today"
  :to_report => "Waiting for a report"
  :upcoming  => "Coming up"
  :finished  => "Finished"
}

pub view DayRows(summaries: List<Summary>) {
  <ul class="list confirmed">
    for day in summaries key "{day.date}/{day.building_id}" {
      <li class="day-row">
        <DateLeaf date={day.date}/>
        <div class="day-summary">
          <strong>"{homes_text(day.homes)} at {day.building}"</strong>
          <Places taken={0} added={day.homes} total={day.limits.max_homes}/>
          <DayNotes day={day}/>
        </div>
        <a
          class="button"
          href="/days/{day.date}/{day.building_id}"
          aria-label="Work list for {day.building} on {day_name(day.date)}"
        >
          "Work list"
        </a>
      </li>
    }
  </ul>
}

view DayNotes(day: Summary) {
  <span class="notes">
    if day.phase is not :upcoming {
      <span class="muted">"{day.connected} of {day.homes} connected"</span>
    }
    if day.phase is :to_report { <span class="badge warning">"Not finished"</span> }
    if day.is_short { <span class="badge danger">"Below the minimum"</span> }
    if day.can_add > 0 {
      <span class="badge primary">"{day.can_add} more can join"</span>
    }
  </span>
}
