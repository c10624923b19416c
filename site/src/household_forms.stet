// The forms that register a home and edit its details.
import editing { Draft }
import router
import widgets/dialog
import ../../src/homes { BuildingChoice, HomePage }
import ../../src/model { Household }
import ../../src/roster
import ./layout { Field, FormButtons }

pub view RegisterForm(buildings: List<BuildingChoice>) {
  var draft = Draft<Household>.blank()

  <header>
    <hgroup>
      <h1>"Get your home connected"</h1>
      <p>"Tell us where you live. Your place in line counts from today."</p>
    </hgroup>
  </header>
  if buildings.is_empty() {
    <p class="empty">"The coordinator hasn't listed any buildings yet. Please come back soon."</p>
  } else {
    <form
      class="card short-form"
      edits={edit @draft}
      key={1}
      on.submit={await Server.homes.register(form)}
    >
      <BuildingField buildings={buildings}/>
      <HouseholdFields household={edit @draft}/>
      <p class="muted">
        "Only the coordinator and the crew see these details. Neighbors never do."
      </p>
      <footer><button class="primary">"Register my home"</button></footer>
    </form>
  }
}

pub view HouseholdEditor(home: HomePage, on.close) {
  var draft = Draft.of(home.household)

  <dialog.Dialog aria-label="Household details" on.close={on.close()}>
    <form
      edits={edit @draft}
      key={home.id}
      on.submit={
        await Server.homes.update(home.id, form)
        on.close()
      }
    >
      <h2>"Household details"</h2>
      <HouseholdFields household={edit @draft} is_apartment_fixed={not home.may_change_apartment}/>
      <FormButtons label="Save" on.cancel={on.close()}/>
    </form>
  </dialog.Dialog>
}

pub view NewHomeDialog(buildings: List<BuildingChoice>, on.close) {
  var draft = Draft<Household>.blank()

  <dialog.Dialog aria-label="New home" on.close={on.close()}>
    <form
      edits={edit @draft}
      key={1}
      on.submit={
        id = await Server.roster.add(form)
        router.push("/homes/{id}")
      }
    >
      <h2>"New home"</h2>
      <BuildingField buildings={buildings}/>
      <HouseholdFields household={edit @draft}/>
      <Field
        label="Waiting since"
        hint="Leave this blank for today."
        name="waiting_since"
        type="date"
      />
      <FormButtons label="Add home" on.cancel={on.close()}/>
    </form>
  </dialog.Dialog>
}

pub view WaitEditor(home: HomePage, on.close) {
  var draft = Draft.of(home.waiting_since)

  <dialog.Dialog aria-label="Start of the wait" on.close={on.close()}>
    <form
      edits={edit @draft}
      key={home.id}
      on.submit={
        await Server.roster.set_waiting_since(home.id, form)
        on.close()
      }
    >
      <h2>"Start of the wait"</h2>
      <Field
        label="Waiting since"
        hint="This sets the home's place in line."
        type="date"
        value={edit @draft}
        required
      />
      <FormButtons label="Save" on.cancel={on.close()}/>
    </form>
  </dialog.Dialog>
}

view BuildingField(buildings: List<BuildingChoice>) {
  <div>
    <label>
      "Building"
      <select name="building_id" required>
        <option value="">"Choose…"</option>
        for building in buildings {
          <option value={building.id}>
            if building.address.is_blank() {
              {building.name}
            } else {
              "{building.name} ({building.address})"
            }
          </option>
        }
      </select>
    </label>
  </div>
}

view HouseholdFields(edit household: Draft<Household>, is_apartment_fixed: Bool = false) {
  <Field
    label="Apartment"
    value={edit @household.apartment}
    readonly={is_apartment_fixed}
    required
  />
  <div class="pair">
    <Field label="Who to ask for" value={edit @household.contact_name} required/>
    <Field label="Phone" type="tel" value={edit @household.phone} required/>
  </div>
  <Field
    label="Note for the crew"
    hint="Optional, such as a broken bell or a dog."
    value={edit @household.note}
  />
}
