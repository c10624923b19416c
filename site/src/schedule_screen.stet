// When the crews work.
import editing { Draft }
import locale
import text_search
import widgets/combobox
import widgets/toasts
import ../../src/model { Schedule, Weekday }
import ../../src/schedule { DayOff }
import ./layout { Field, Shell }

view ScheduleScreen() at "/schedule" in Shell {
  live saved = await Server.schedule.get()
  live time_zones = await Server.schedule.time_zones()
  live days_off = await Server.schedule.days_off()

  <title>"Schedule"</title>
  <header>
    <hgroup>
      <h1>"Crew schedule"</h1>
      <p>"This decides which dates residents can tick. Confirmed days stay as they are."</p>
    </hgroup>
  </header>
  <div class="columns">
    <ScheduleForm saved={@saved} time_zones={@time_zones}/>
    <DaysOff days_off={@days_off}/>
  </div>
}

view ScheduleForm(saved: Schedule, time_zones: List<Text>) {
  var draft = Draft.of(saved)
  live typed_zone = @draft.time_zone.text().replace(" ", "_")
  live matching_zones = time_zones.filter(zone => text_search.contains(zone, @typed_zone))

  <form
    class="card"
    edits={edit @draft}
    key={1}
    on.submit={
      await Server.schedule.update(form)
      toasts.show("The schedule is saved.", kind: :success)
    }
  >
    <h2>"Every week"</h2>
    <fieldset class="weekdays">
      <legend>"Working days"</legend>
      for weekday in Weekday.all {
        <label>
          <input type="checkbox" value={weekday} checked={edit @draft.weekdays}/>
          {locale.weekday_name(Int(weekday) + 1, short: true)}
        </label>
      }
    </fieldset>
    <div class="pair">
      <Field label="Days of notice" type="number" value={edit @draft.notice_days} required/>
      <Field label="Weeks to plan ahead" type="number" value={edit @draft.weeks_ahead} required/>
    </div>
    <Field
      label="Crews"
      hint="Each crew visits one building a day."
      type="number"
      value={edit @draft.crews}
      required
    />
    <label>
      "Time zone"
      <combobox.Combobox
        text={@draft.time_zone.text()}
        options={@matching_zones}
        no_options="Try the nearest large city."
        on.input={@draft.time_zone.set(value)}
        on.pick={@draft.time_zone.set(value)}
      >
        view row(zone) { {zone} }
      </combobox.Combobox>
    </label>
    <footer><button class="primary">"Save"</button></footer>
  </form>
}

view DaysOff(days_off: List<DayOff>) {
  <div class="card stack days-off">
    <h2>"Days off"</h2>
    if days_off.is_empty() {
      <p class="muted">"No holidays or other days off are coming up."</p>
    }
    <ul class="list">
      for day_off in days_off {
        <li>
          <div>{locale.date(day_off.date, :full)} <small>{day_off.reason}</small></div>
          <button
            class="small ghost"
            aria-label="Reopen {locale.date(day_off.date)}"
            on.click={await Server.schedule.remove_day_off(day_off.date)}
          >
            "Reopen"
          </button>
        </li>
      }
    </ul>
    <form
      on.submit={
        await Server.schedule.add_day_off(form)
        form.reset()
      }
    >
      <div class="pair">
        <Field label="Date" name="date" type="date" required/>
        <Field label="Occasion" name="reason" required/>
      </div>
      <footer><button>"Add a day off"</button></footer>
    </form>
  </div>
}
