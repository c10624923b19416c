// What a coordinator can decide about a hold.
import calls
import widgets/dialog
import ../../src/holds
import ../../src/model { Hold, Remark }
import ../../src/phoning
import ./layout { Field, FormButtons }
import ./words { reminder_to_phone }

pub view HoldButton(home_id: Text) {
  var is_open = false

  <button on.click={@is_open = true}>"Put on hold"</button>
  if @is_open {
    <RemarkDialog
      home_id={home_id}
      title="Put this home on hold"
      detail="It leaves the line, and its wait stands still until you release it."
      accept="Hold"
      on.send={await Server.holds.hold(home_id, value)}
      on.close={@is_open = false}
    />
  }
}

pub view HoldDecisions(home_id: Text, name: Text, hold: Hold) {
  live decision = calls.deciding_on(hold)
  var is_turning_down = false

  action release() {
    skip if running

    reminder = reminder_to_phone(await Server.phoning.about_home(home_id)) else ""
    detail = "It rejoins the line with its ticks, and with the wait that it had when it was held. {reminder}"
    if await dialog.confirm("Release {name}?", detail, accept: "Release") {
      await Server.holds.release(home_id, @decision.seen)
    }
  }

  <button aria-label="Release {name}" on.click={release()}>"Release"</button>
  if hold.request is :asked(_) {
    <button class="ghost" aria-label="Turn down {name}" on.click={@is_turning_down = true}>
      "Turn down"
    </button>
  }
  if @is_turning_down {
    <RemarkDialog
      home_id={home_id}
      title="Turn down {name}"
      detail="It stays on hold with this new remark, and its resident can ask again."
      accept="Keep on hold"
      on.send={await Server.holds.turn_down(home_id, @decision.seen, value)}
      on.close={@is_turning_down = false}
    />
  }
}

view RemarkDialog(home_id: Text, title: Str, detail: Str, accept: Str, on.send: Remark, on.close) {
  live apartments = Server.phoning.about_home(home_id)

  fn send(remark: Remark) { await on.send(remark) }

  <dialog.Dialog aria-label={title} on.close={on.close()}>
    <form
      on.submit={
        await send(form)
        form.reset()
        await on.close()
      }
    >
      <h2>{title}</h2>
      <p>{detail}</p>
      <Field
        label="Remark"
        hint="Say what has to be done. The resident can read this."
        name="remark"
        required
      />
      if reminder_to_phone(@apartments else []) is some(reminder) {
        <p class="alert warning">{reminder}</p>
      }
      <FormButtons label={accept} on.cancel={on.close()}/>
    </form>
  </dialog.Dialog>
}
