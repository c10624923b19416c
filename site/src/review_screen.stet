// Shows whom a possible day would serve, for the coordinator to confirm.
import calls { Seen }
import locale
import router
import time { Date }
import extra/data_table
import ../../src/booking { Candidate, Proposal, Verdict }
import ./layout { Shell }
import ./words { days_text, homes_text }

view ReviewScreen(date: Date, building_id: Text) at "/plan/{date}/{building_id}" in Shell {
  live proposal = await Server.booking.review(date, building_id)
  live limits = @proposal.limits

  // This doesn't follow the screen as it refreshes, until the coordinator has been told of a
  // change.
  var known = @proposal.terms

  fn confirm() {
    // allow(unchecked-edit): no refresh changes `known`, so the server sees what has changed.
    await Server.booking.confirm(date, building_id, Seen.of(@known)) catch e {
      if e.code == "changed_elsewhere" { @known = @proposal.terms }
      fail e
    }

    @known = @proposal.terms
    router.replace("/days/{date}/{building_id}")
  }

  <title>"Review a day"</title>
  <header>
    <hgroup>
      <h1>"A day at {@proposal.building}"</h1>
      <p>{locale.date(date, :full)}</p>
    </hgroup>
    <div class="row">
      <a class="button ghost" href="/plan">"Back to the plan"</a>
      <button class="primary" disabled={@proposal.refusal is not none} on.click={await confirm()}>
        "Confirm"
      </button>
    </div>
  </header>
  if @proposal.refusal is some(reason) {
    if @known.existing != @proposal.terms.existing {
      <p class="alert warning">"This day has changed since you opened it."</p>
    }
    <p class="alert warning">{reason}</p>
  } else {
    <p class="alert success">"Confirming books {homes_text(@proposal.terms.chosen_ids.size)}."</p>
  }
  <Candidates candidates={@proposal.candidates}/>
  <p class="muted">
    "A day here needs {homes_text(@limits.min_homes)}, unless one has waited over {days_text(@limits.max_wait_days)}. It holds {@limits.max_homes}, and the longest-waiting go first."
  </p>
}

view Candidates(candidates: List<Candidate>) {
  live columns = [
    data_table.column("apartment", "Apartment"),
    data_table.column("contact_name", "Contact"),
    data_table.column("verdict", "On this day", cell_class: "card-top"),
    data_table.column("days_waited", "Waited"),
  ]
  live table = data_table.table(candidates, it => it.home_id, @columns)

  <data_table.Table
    table={@table}
    label="Homes that can do this date"
    empty="Nobody has ticked it."
  >
    view cell(candidate, field) {
      match field {
        "apartment" => <a href="/homes/{candidate.home_id}">{candidate.apartment}</a>
        "verdict" => <VerdictBadge verdict={candidate.verdict}/>
        "days_waited" => <span class.warning={candidate.is_overdue}>
          {days_text(candidate.days_waited)}
          if candidate.is_overdue { ", overdue" }
        </span>
        else => "{@table.cell_text(candidate, field)}"
      }
    }
  </data_table.Table>
  if candidates.size > 25 { <data_table.Footer table={@table}/> }
}

view VerdictBadge(verdict: Verdict) {
  match verdict {
    :already_booked => <span class="badge primary">"Already booked"</span>
    :chosen => <span class="badge success">"Will be booked"</span>
    :left_out => <span class="badge">"Stays in line"</span>
  }
}
