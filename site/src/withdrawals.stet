// What a coordinator is told of withdrawals that wait for an approval.
import locale
import time { Date }
import ../../src/unsettled { Withdrawal }
import ./words { day_name }

// These aren't printed, since the crew gets the printout.
pub view BookingWarnings(withdrawals: List<Withdrawal>) {
  for it in withdrawals if it.is_booked key "{it.registration_id}/{it.listed_id}" {
    <p class="alert warning no-print">
      "Apartment {it.apartment} is booked for {day_name(it.date)}, but a registration for it has withdrawn that date. Approving that ends the booking."
    </p>
  }
}

pub fn dates_of(withdrawals: [Withdrawal]) -> List<Date> {
  Set.of(withdrawals.map(it => it.date)).into_list().sorted()
}

pub fn discard_notice(dates: [Date]) -> Text {
  if dates.is_empty() { return "" }
  "This discards its withdrawal of {locale.list(dates.map(it => day_name(it)))}. The listed home stays ticked, and keeps any booking."
}
