// Says why a home is on hold.
import ../../src/model { Hold }

pub view WhyHeld(hold: Hold) {
  if hold.request is :turned_down { "The last request was turned down" } else { "Held by the coordinator" }
  ": " <q>{hold.remark}</q>
}
