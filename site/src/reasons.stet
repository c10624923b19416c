// Says why a home was missed, and why it's on hold.
import ../../src/model { Hold, Miss, Reason }
import ./words { day_name }

pub view MissList(misses: List<Miss>) {
  <ul class="misses">
    for miss in misses key miss.date {
      <li>
        "{day_name(miss.date)} · {miss.reason.label}"
        if not miss.remark.is_blank() { ": " <q>{miss.remark}</q> }
      </li>
    }
  </ul>
}

pub view WhyHeld(hold: Hold) {
  {cause_of(hold.reason)}
  if hold.request is :turned_down { ", and the last request was turned down" }
  if not hold.remark.is_blank() { ": " <q>{hold.remark}</q> }
}

fn cause_of(reason: Reason?) -> Str {
  match reason {
    none => "Held by the coordinator"
    some(:nobody_home) => "Nobody home for the second time"
    some(other) => other.label
  }
}
