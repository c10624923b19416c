// The coordinator's table of homes.
import icons { Icon }
import extra/data_table { DataTable, FilterOption, Query }
import ../../src/approvals
import ../../src/homes
import ../../src/roster { HomeRow, Stage }
import ./applicants { Applicants }
import ./household_forms { NewHomeDialog }
import ./layout { Shell }

view RosterScreen(
  edit search: Text = "",
  edit filter: Text = "",
  edit sort: Text = "",
  edit page: Int = 1,
  edit page_size: Int = 25,
) at "/homes" in Shell {
  live rows = await Server.roster.list()
  live pending = await Server.approvals.list()
  live buildings = await Server.homes.building_choices()
  live query = Query {
    search: @search,
    filter: @filter,
    sort: @sort,
    page: @page,
    page_size: @page_size,
  }

  live table = data_table.table(
    @rows,
    row => row.id,
    columns(),
    @query,
    default_sort: "-days_waited",
    on.query: (@search, @filter, @sort, @page, @page_size) = value.parts(),
  )
  var is_adding = false

  <title>"Homes"</title>
  <header>
    <hgroup>
      <h1>"Homes"</h1>
      <p>"Open a home to tick dates for a household that phones you."</p>
    </hgroup>
    <button class="primary" disabled={@buildings.is_empty()} on.click={@is_adding = true}>
      <Icon name={icons.plus}/>
      "Add a home"
    </button>
  </header>
  if not @pending.is_empty() { <Applicants applicants={@pending}/> }
  <div>
    <DataTable table={@table} label="Approved homes" empty="No homes have been approved yet.">
      view cell(row, field) {
        <Cell row={row} field={field} text={@table.cell_text(row, field)}/>
      }
    </DataTable>
  </div>
  if @is_adding {
    <NewHomeDialog buildings={@buildings} on.close={@is_adding = false}/>
  }
}

fn columns() -> List<data_table.Column> {
  stages = Stage.all.map(stage => FilterOption { value: stage.name, label: label_of(stage) })
  [
    data_table.column("apartment", "Apartment"),
    data_table.column("building", "Building", filter: true),
    data_table.column("contact_name", "Contact"),
    data_table.column("phone", "Phone", sortable: false),
    data_table.column("stage", "Status", options: stages, cell_class: "card-top"),
    data_table.column("days_waited", "Days waited"),
    data_table.column("dates_ticked", "Dates ticked"),
  ]
}

view Cell(row: HomeRow, field: Str, text: Str) {
  match field {
    "apartment" => <a class="row-link" href="/homes/{row.id}">{row.apartment}</a>
    "stage" => <span class="badge {tone_of(row.stage)}">{label_of(row.stage)}</span>
    else => "{text}"
  }
}

table label_of(stage: Stage) -> Str {
  :overdue   => "Overdue"
  :waiting   => "Waiting"
  :held      => "On hold"
  :booked    => "Booked"
  :connected => "Connected"
}

table tone_of(stage: Stage) -> Literal {
  :overdue   => "warning"
  :waiting   => ""
  :held      => "danger"
  :booked    => "primary"
  :connected => "success"
}
