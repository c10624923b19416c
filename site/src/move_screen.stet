// Shows a day's work list on another date, for the coordinator to agree to.
import calls
import locale
import router
import time { Date }
import extra/data_table
import ../../src/days { Visit }
import ../../src/moves
import ../../src/phoning
import ./layout { Field, Shell }
import ./words { day_name, homes_text, reminder_to_phone }

view MoveScreen(
  date: Date,
  building_id: Text,
  edit to: Date? = none,
) at "/days/{date}/{building_id}/move" in Shell {
  live work = await Server.days.work_list(date, building_id)
  live to_phone = await Server.phoning.about_day(date, building_id)
  live decision = calls.deciding_on(@work.visits.map(visit => visit.home_id))

  <title>"Move a day"</title>
  <header>
    <hgroup>
      <h1>"Move the day at {@work.summary.building}"</h1>
      <p>"It's confirmed for {locale.date(date, :full)}."</p>
    </hgroup>
    <a class="button ghost" href="/days/{date}/{building_id}">"Back to the work list"</a>
  </header>
  <div class="short-form">
    <Field
      label="New date"
      hint="Each home on the list has to have ticked it."
      type="date"
      value={edit @to}
    />
  </div>
  if @to is some(new_date) {
    <Proposal
      date={date}
      building_id={building_id}
      new_date={new_date}
      visits={@work.visits}
      to_phone={@to_phone}
      on.agree={
        await Server.moves.move(date, building_id, new_date, @decision.seen)
        router.replace("/days/{new_date}/{building_id}")
      }
    />
  }
}

view Proposal(
  date: Date,
  building_id: Text,
  new_date: Date,
  visits: List<Visit>,
  to_phone: List<Text>,
  on.agree,
) {
  live review = Server.moves.review(date, building_id, new_date)

  refusal = @review else return

  if refusal is some(reason) {
    <p class="alert danger" role="status">{reason}</p>
  } else {
    <p class="alert success" role="status">
      "Moving books {homes_text(visits.size)} for {day_name(new_date)}, and frees {day_name(date)}."
    </p>
    if reminder_to_phone(to_phone) is some(reminder) { <p class="alert warning">{reminder}</p> }
  }
  <h2>"Work list for {day_name(new_date)}"</h2>
  <MovingHomes visits={visits}/>
  <div class="row">
    <button class="primary" disabled={refusal is not none} on.click={await on.agree()}>
      "Move the day"
    </button>
  </div>
}

view MovingHomes(visits: List<Visit>) {
  var query = data_table.Query { page_size: 100 }  // A day holds at most 99 homes.
  live columns = [
    data_table.column("apartment", "Apartment"),
    data_table.column("contact_name", "Ask for"),
    data_table.column("phone", "Phone", sortable: false),
    data_table.column("note", "Note", sortable: false, cell_class: "wrap"),
  ]
  live table = data_table.table(
    visits,
    visit => visit.home_id,
    @columns,
    @query,
    default_sort: "apartment",
    on.query: @query = value,
  )

  <data_table.Table table={@table} label="Homes to move" empty="No homes are on this list.">
    view cell(visit, field) {
      match field {
        "apartment" => <a href="/homes/{visit.home_id}">{visit.apartment}</a>
        "phone" => <a href="tel:{visit.phone}">{visit.phone}</a>
        else => "{@table.cell_text(visit, field)}"
      }
    }
  </data_table.Table>
}
