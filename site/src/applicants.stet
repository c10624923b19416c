// The homes that are waiting for a coordinator's approval.
import calls
import widgets/dialog
import ../../src/approvals { Applicant, Listed }
import ../../src/homes
import ../../src/model { Status }
import ./reasons { MissList, WhyHeld }
import ./withdrawals { BookingWarnings, dates_of, discard_notice }

pub view Applicants(applicants: List<Applicant>) {
  <div class="card stack applicants">
    <h2>"Waiting for your approval"</h2>
    <ul class="list">
      for applicant in applicants { <ApplicantRow applicant={applicant}/> }
    </ul>
  </div>
}

view ApplicantRow(applicant: Applicant) {
  live household = applicant.household
  live name = "{applicant.building} {@household.apartment}"
  live decision = calls.deciding_on(applicant)
  live status = calls.deciding_on(Status.pending)

  action decline() {
    skip if running

    discarding = dates_of(applicant.withdrawals)
    detail = discard_notice(discarding)
    if await dialog.confirm("Decline {@name}?", detail, accept: "Decline", is_destructive: true) {
      await Server.homes.remove(applicant.id, @status.seen, discarding)
    }
  }

  <li>
    <div>
      <a href="/homes/{applicant.id}">{@name}</a>
      <small>"{@household.contact_name} · {@household.phone}"</small>
      if applicant.listing is :refused(reason) {
        <p class="danger">{reason}</p>
      } else if applicant.listing
          is :without_account(Listed { home_id: listed_id, note, hold, misses }) {
        <p class="warning">
          "Approving hands over " <a href="/homes/{listed_id}">"a home that you listed"</a>
          ", with its dates. Check that it's the same household."
        </p>
        if not note.is_blank() {
          <p>"The resident will be able to read its note for the crew: " <q>{note}</q></p>
        }
        if hold is some(current) {
          <p>"It stays on hold, and the resident will read why. " <WhyHeld hold={current}/></p>
        }
        if not misses.is_empty() {
          <p>"The resident will read its missed visits:"</p>
          <MissList misses={misses}/>
        }
      }
      if applicant.held_up is some(reason) { <p class="danger">{reason}</p> }
      <BookingWarnings withdrawals={applicant.withdrawals}/>
    </div>
    if applicant.listing is not :refused(_) and applicant.held_up is none {
      <button
        aria-label="Approve {@name}"
        on.click={await Server.approvals.approve(@decision.seen)}
      >
        "Approve"
      </button>
    }
    <button class="ghost" aria-label="Decline {@name}" on.click={decline()}>"Decline"</button>
  </li>
}
