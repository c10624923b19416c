// The two dialogs that correct a finished day. Each is open while its `edit` parameter has a value.
import calls { Seen }
import widgets/dialog
import ../../src/days { Summary, Visit, WorkList }
import ../../src/reports { Explanation }
import ./reason_forms { ReasonsDialog }
import ./reasons { MissList, WhyHeld }
import ./words { day_name }

pub view UndoMarkDialog(work: WorkList, edit home_id: Text?) {
  if work.visits.first_where(it => @home_id == it.home_id) is some(visit) {
    <ReasonsDialog
      title="Undo this mark?"
      accept="Undo the mark"
      missed={[visit]}
      on.send={
        explanation = value.get(visit.home_id) else Explanation {}
        await Server.reports.undo_mark(
          visit.home_id, work.summary.date, work.summary.building_id, explanation,
        )
        if @home_id == visit.home_id { @home_id = none }
      }
      on.close={@home_id = none}
    />
  }
}

// `tapped` is the visit as it was when its box was tapped.
pub view TakeBackMissDialog(day: Summary, edit tapped: Visit?) {
  visit = @tapped else return
  correction = visit.correction else return
  title = "Mark apartment {visit.apartment} as connected?"

  <dialog.AlertDialog aria-label={title} on.close={@tapped = none}>
    <h2>{title}</h2>
    <div class="stack">
      if correction.misses.is_empty() {
        <p>"It was missed on this day, and no reason was kept."</p>
      } else {
        <p>"This takes the miss out of its history:"</p>
        <MissList misses={correction.misses}/>
      }
      if correction.hold is some(hold) {
        <p class="alert warning">
          <span>"It also ends the hold from {day_name(hold.since)}. " <WhyHeld hold={hold}/></span>
        </p>
      }
    </div>
    <footer>
      <button
        class="primary"
        on.click={
          // allow(unchecked-edit): the question shows a copy, which no refresh changes.
          Server.reports.take_back_miss(
            visit.home_id,
            day.date,
            day.building_id,
            Seen.of(correction),
          )
          @tapped = none
        }
      >
        "Mark as connected"
      </button>
      <button autofocus on.click={@tapped = none}>"Cancel"</button>
    </footer>
  </dialog.AlertDialog>
}
