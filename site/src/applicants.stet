// The homes that are waiting for a coordinator's approval.
import calls
import widgets/dialog
import ../../src/approvals { Applicant, Listed }
import ../../src/homes
import ../../src/model { Status }
import ./reasons { MissList, WhyHeld }
import ./withdrawals { BookingWarnings, dates_of, discard_notice }

pub view Applicants(applicants: List<Applicant>) {
  <div class="card stack applicants">
    <h2>"Waiting for your approval"</h2>
    <ul class="list">
      for applicant in applicants { <ApplicantRow applicant={applicant}/> }
    </ul>
  </div>
}

view ApplicantRow(applicant: Applicant) {
  live household = applicant.terms.household
  live name = "{applicant.terms.building} {@household.apartment}"
  live decision = calls.deciding_on(applicant)
  live status = calls.deciding_on(Status.pending)

  action decline() {
    skip if running

    discarding = dates_of(applicant.withdrawals)
    detail = discard_notice(discarding)
    if await dialog.confirm("Decline {@name}?", detail, accept: "Decline", is_destructive: true) {
      await Server.homes.remove(applicant.id, @status.seen, discarding)
    }
  }

  <li>
    <div>
      <a href="/homes/{applicant.id}">{@name}</a>
      <small>"{@household.contact_name} · {@household.phone}"</small>
      if applicant.terms.listing is :without_account(listed) { <HandoverNotice listed={listed}/> }
      if applicant.refusal is some(reason) { <p class="danger">{reason}</p> }
      <BookingWarnings withdrawals={applicant.withdrawals}/>
    </div>
    if applicant.refusal is none {
      <button
        aria-label="Approve {@name}"
        on.click={await Server.approvals.approve(@decision.seen)}
      >
        "Approve"
      </button>
    }
    <button class="ghost" aria-label="Decline {@name}" on.click={decline()}>"Decline"</button>
  </li>
}

view HandoverNotice(listed: Listed) {
  <p class="warning">
    "Approving hands over " <a href="/homes/{listed.home_id}">"a home that you listed"</a>
    ", with its dates. Check that it's the same household."
  </p>
  if not listed.note.is_blank() {
    <p>"The resident will be able to read its note for the crew: " <q>{listed.note}</q></p>
  }
  if listed.hold is some(hold) {
    <p>"It stays on hold, and the resident will read why. " <WhyHeld hold={hold}/></p>
  }
  if not listed.misses.is_empty() {
    <p>"The resident will read its missed visits:"</p>
    <MissList misses={listed.misses}/>
  }
}
