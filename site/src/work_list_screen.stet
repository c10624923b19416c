// One day's work list, to print or to use on a phone.
import calls
import icons { Icon }
import locale
import router
import time { Date }
import extra/data_table
import widgets/dialog
import ../../src/days { Summary, Visit, WorkList }
import ../../src/phoning
import ../../src/reports
import ./corrections { TakeBackMissDialog, UndoMarkDialog }
import ./layout { Shell }
import ./reason_forms { ReasonsDialog }
import ./reasons { MissList }
import ./withdrawals { BookingWarnings }
import ./words { homes_text, reminder_to_phone }

view WorkListScreen(date: Date, building_id: Text) at "/days/{date}/{building_id}" in Shell {
  live work = await Server.days.work_list(date, building_id)
  var undoing_id: Text? = none
  var taking_back: Visit? = none

  <title>"Work list for {@work.summary.building}"</title>
  <header>
    <hgroup>
      <h1>"Work list for {@work.summary.building}"</h1>
      <p>
        {locale.date(date, :full)}
        if not @work.address.is_blank() { " · {@work.address}" }
      </p>
    </hgroup>
    <div class="row no-print">
      if @work.may_cancel_or_move {
        <a class="button ghost" href="/days/{date}/{building_id}/move">"Move this day"</a>
        <CancelButton work={@work}/>
      }
      <button on.click={Window.print()}><Icon name={icons.printer}/>"Print"</button>
    </div>
  </header>
  <Warnings day={@work.summary}/>
  <BookingWarnings withdrawals={@work.withdrawals}/>
  if @work.reminds_to_phone { <CallsToMake date={date} building_id={building_id}/> }
  <Visits work={@work} on.undo={@undoing_id = value.home_id} on.take_back={@taking_back = value}/>
  <UndoMarkDialog work={@work} home_id={edit @undoing_id}/>
  <TakeBackMissDialog day={@work.summary} tapped={edit @taking_back}/>
  if @work.summary.phase is not :upcoming { <Report work={@work}/> }
}

view CallsToMake(date: Date, building_id: Text) {
  live apartments = Server.phoning.about_day(date, building_id)

  if reminder_to_phone(@apartments else []) is some(reminder) {
    <p class="muted no-print">{reminder}</p>
  }
}

view Warnings(day: Summary) {
  if day.is_short {
    <p class="alert danger">
      "This day has {homes_text(day.homes)}, and a trip needs {day.limits.min_homes}. It goes ahead unless the coordinator cancels it."
    </p>
  }
  if day.can_add > 0 {
    <p class="alert primary no-print">
      <a href="/plan/{day.date}/{day.building_id}">"{homes_text(day.can_add)} can join this day"</a>
    </p>
  }
}

view Visits(work: WorkList, on.undo: Visit, on.take_back: Visit) {
  var query = data_table.Query { page_size: 100 }  // A day holds at most 99 homes.
  live columns = [
    data_table.column("apartment", "Apartment"),
    data_table.column("contact_name", "Ask for"),
    data_table.column("phone", "Phone", sortable: false),
    data_table.column("note", "Note", sortable: false, cell_class: "wrap"),
    data_table.column(
      "misses",
      "Missed visits",
      sortable: false,
      hidden: work.visits.all(it => it.misses.is_empty()),
      cell_class: "wrap",
      has_data: false,
    ),
    data_table.column("is_connected", "Connected", sortable: false, cell_class: "card-top"),
  ]
  live table = data_table.table(
    work.visits,
    visit => visit.home_id,
    @columns,
    @query,
    default_sort: "apartment",
    on.query: @query = value,
  )

  <data_table.Table
    table={@table}
    class="visits"
    label="Homes to connect"
    empty="No homes are on this list."
  >
    view cell(visit, field) {
      match field {
        "apartment" => <strong>{visit.apartment}</strong>
        "phone" => <a href="tel:{visit.phone}">{visit.phone}</a>
        "misses" => <MissList misses={visit.misses}/>
        "is_connected" => <ConnectedBox
          visit={visit}
          day={work.summary}
          on.undo={on.undo(visit)}
          on.take_back={on.take_back(visit)}
        />
        else => "{@table.cell_text(visit, field)}"
      }
    }
  </data_table.Table>
}

// On a finished day, a tap is left to `on.undo` or `on.take_back`, since both have to ask first.
view ConnectedBox(visit: Visit, day: Summary, on.undo, on.take_back) {
  live saving = Server.reports.set_connected.pending_for(visit.home_id)

  <input
    type="checkbox"
    class="large"
    aria-label="Apartment {visit.apartment} is connected"
    checked={@saving?.is_connected else visit.is_connected}
    disabled={day.phase is :upcoming}
    on.change={
      if day.phase is :finished {
        if checked { on.take_back() } else { on.undo() }
      } else {
        Server.reports.set_connected(visit.home_id, day.date, day.building_id, checked)
      }
    }
  />
}

view Report(work: WorkList) {
  live day = work.summary
  live missed = work.visits.filter(visit => not visit.is_connected)
  live decision = calls.deciding_on(@missed.map(visit => visit.home_id))
  var is_finishing = false

  <div class="row no-print">
    <strong>"{@day.connected} of {@day.homes} connected"</strong>
    if @day.phase is :finished {
      <span class="muted">"This day is finished, but you can still correct it."</span>
    } else {
      <button class="primary end" on.click={@is_finishing = true}>"Finish the day"</button>
    }
  </div>
  if @is_finishing {
    <ReasonsDialog
      title="Finish the day?"
      accept="Finish"
      missed={@missed}
      on.send={
        await Server.reports.finish(@day.date, @day.building_id, @decision.seen, value)
        router.replace("/days")
      }
      on.close={@is_finishing = false}
    />
  }
}

view CancelButton(work: WorkList) {
  live decision = calls.deciding_on(work.visits.map(visit => visit.home_id))

  action cancel() {
    skip if running

    to_phone = await Server.phoning.about_day(work.summary.date, work.summary.building_id)
    is_sure = await dialog.confirm(
      "Cancel this day?",
      "Its homes go back in line, and keep their places. {reminder_to_phone(to_phone) else ""}",
      accept: "Cancel the day",
      decline: "Keep it",
      is_destructive: true,
    )
    if not is_sure { return }
    await Server.days.cancel(work.summary.date, work.summary.building_id, @decision.seen)
    router.replace("/days")
  }

  <button class="ghost" on.click={cancel()}>"Cancel this day"</button>
}
