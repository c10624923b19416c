// Asks why homes weren't connected.
import extra/text_order
import widgets/dialog
import ../../src/days { Visit }
import ../../src/model { Reason }
import ../../src/reports { Explanation }
import ./layout { Field, FormButtons }

// It sends what was entered for each home, by its id.
pub view ReasonsDialog(
  title: Str,
  accept: Str,
  missed: List<Visit>,
  on.send: Map<Text, Explanation>,
  on.close,
) {
  var entered = Map<Text, Explanation>()

  <dialog.AlertDialog aria-label={title} on.close={on.close()}>
    <form on.submit={await on.send(@entered)}>
      <h2>{title}</h2>
      if missed.is_empty() {
        <p>"Every home on the list is connected."</p>
      } else {
        <p>
          "A home goes on hold if it isn't ready, or if nobody is home for the second time. Any other goes back in line. If it isn't ready, say what to do. "
          <strong>"The resident can read your remark."</strong>
        </p>
      }
      for visit in missed.sorted_by(it => text_order.sort_key(it.apartment)) key visit.home_id {
        given = @entered.get(visit.home_id) else Explanation {}
        <div class="pair">
          <label>
            "Reason for apartment {visit.apartment}"
            <select
              value={given.reason}
              on.change={@entered.get_or_insert(visit.home_id, Explanation {}).reason = value}
              required
            >
              <option value="">"Choose…"</option>
              for reason in Reason.all { <option value={reason.name}>{reason.label}</option> }
            </select>
          </label>
          <Field
            label="Remark for apartment {visit.apartment}"
            value={given.remark}
            on.input={@entered.get_or_insert(visit.home_id, Explanation {}).remark = value}
            required={given.reason == :not_ready}
          />
        </div>
      }
      <FormButtons label={accept} on.cancel={on.close()}/>
    </form>
  </dialog.AlertDialog>
}
