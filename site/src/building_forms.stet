// The dialogs that add a building and edit one.
import editing { Draft }
import widgets/dialog
import ../../src/buildings { Details, ListedBuilding }
import ./layout { Field, FormButtons }

pub view NewBuildingDialog(on.close) {
  var draft = Draft<Details>.blank()

  <dialog.Dialog aria-label="New building" on.close={on.close()}>
    <form
      edits={edit @draft}
      key={1}
      on.submit={
        _ = await Server.buildings.add(form)
        form.reset()
        on.close()
      }
    >
      <h2>"New building"</h2>
      <BuildingFields building={edit @draft}/>
      <FormButtons label="Add building" on.cancel={on.close()}/>
    </form>
  </dialog.Dialog>
}

pub view BuildingEditor(listed: ListedBuilding, on.close) {
  var draft = Draft.of(listed.building)

  <dialog.Dialog aria-label="Edit building" on.close={on.close()}>
    <form
      edits={edit @draft}
      key={listed.id}
      on.submit={
        await Server.buildings.update(listed.id, form)
        on.close()
      }
    >
      <h2>"Edit building"</h2>
      <BuildingFields building={edit @draft}/>
      <FormButtons label="Save" on.cancel={on.close()}/>
    </form>
  </dialog.Dialog>
}

view BuildingFields(edit building: Draft<Details>) {
  <Field label="Name" value={edit @building.name} required/>
  <Field label="Address" value={edit @building.address}/>
  <div class="pair">
    <Field
      label="Fewest homes worth a trip"
      type="number"
      value={edit @building.limits.min_homes}
      required
    />
    <Field
      label="Most homes in a day"
      type="number"
      value={edit @building.limits.max_homes}
      required
    />
  </div>
  <Field
    label="Maximum wait, in days"
    hint="A home that has waited longer can have a day without enough neighbors."
    type="number"
    value={edit @building.limits.max_wait_days}
    required
  />
}
