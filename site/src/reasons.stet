// Says why a home is on hold.
import ../../src/model { Hold, Reason }

pub view WhyHeld(hold: Hold) {
  {cause_of(hold.reason)}
  if hold.request is :turned_down { ", and the last request was turned down" }
  if not hold.remark.is_blank() { ": " <q>{hold.remark}</q> }
}

fn cause_of(reason: Reason?) -> Str {
  match reason {
    none => "Held by the coordinator"
    some(:nobody_home) => "Nobody home for the second time"
    some(other) => other.label
  }
}
