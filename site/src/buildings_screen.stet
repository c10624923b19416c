// The coordinator's list of buildings.
import calls
import icons { Icon }
import widgets/dialog
import ../../src/buildings { ListedBuilding }
import ../../src/roster { Totals }
import ./building_forms { BuildingEditor, NewBuildingDialog }
import ./layout { Shell }
import ./words { days_text }

view BuildingsScreen() at "/buildings" in Shell {
  live listed = await Server.buildings.list()
  var is_adding = false

  <title>"Buildings"</title>
  <header>
    <hgroup>
      <h1>"Buildings"</h1>
      <p>"Each building has its own limits for a day."</p>
    </hgroup>
    <button class="primary" on.click={@is_adding = true}>
      <Icon name={icons.plus}/>
      "Add a building"
    </button>
  </header>
  if @listed.is_empty() {
    <p class="empty">"Add the first building, and its residents can register their homes."</p>
  }
  <div class="cards">
    for one in @listed { <BuildingCard listed={one}/> }
  </div>
  if @is_adding { <NewBuildingDialog on.close={@is_adding = false}/> }
}

view BuildingCard(listed: ListedBuilding) {
  live building = listed.building
  live decision = calls.deciding_on(@building)
  var is_editing = false

  action remove() {
    skip if running

    if await dialog.confirm("Remove {@building.name}?", accept: "Remove", is_destructive: true) {
      await Server.buildings.remove(listed.id, @decision.seen)
    }
  }

  <article class="card stack building">
    <hgroup>
      <h2>{@building.name}</h2>
      <p class="muted">{@building.address}</p>
    </hgroup>
    <Progress totals={listed.totals}/>
    <dl class="facts">
      <div><dt>"Fewest homes"</dt><dd>{@building.limits.min_homes}</dd></div>
      <div><dt>"Most homes"</dt><dd>{@building.limits.max_homes}</dd></div>
      <div>
        <dt>"Maximum wait"</dt>
        <dd>{days_text(@building.limits.max_wait_days)}</dd>
      </div>
    </dl>
    <div class="row">
      <button class="small" aria-label="Edit {@building.name}" on.click={@is_editing = true}>
        "Edit"
      </button>
      <button class="small ghost" aria-label="Remove {@building.name}" on.click={remove()}>
        "Remove"
      </button>
    </div>
    if @is_editing {
      <BuildingEditor listed={listed} on.close={@is_editing = false}/>
    }
  </article>
}

view Progress(totals: Totals) {
  live width = max(1, totals.connected + totals.booked + totals.waiting + totals.held)

  <svg class="progress" viewBox="0 0 {@width} 1" preserveAspectRatio="none" aria-hidden="true">
    <rect class="connected" width={totals.connected} height="1"/>
    <rect class="booked" x={totals.connected} width={totals.booked} height="1"/>
  </svg>
  <p class="notes">
    <span class="status success">"{totals.connected} connected"</span>
    <span class="status primary">"{totals.booked} booked"</span>
    <span class="status">"{totals.waiting} waiting"</span>
    if totals.held > 0 { <span class="status danger">"{totals.held} on hold"</span> }
  </p>
}
