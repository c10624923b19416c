// Tells a household where it stands, and what to do next.
import icons { Icon }
import ../../src/homes { HomePage }
import ./words { day_name, days_text, homes_text }

pub view HomeStatus(home: HomePage) {
  match home.status {
    :pending => <Banner tone="quiet" icon={icons.hourglass} title="Waiting for approval">
      "You can tick dates now. They'll count once the coordinator has approved your home."
    </Banner>
    :waiting if home.is_overdue => <Banner
      tone="urgent"
      icon={icons.clock_alert}
      title="You don't need any neighbors"
    >
      "You've waited over {days_text(home.limits.max_wait_days)}, so a crew can come for your home alone."
    </Banner>
    :waiting => <Banner tone="quiet" icon={icons.users} title="Waiting for a day">
      "A crew can come once {homes_text(home.limits.min_homes)} in this building can do the same date. The more dates you tick, the likelier that is."
    </Banner>
    :booked(date) => <Banner tone="booked" icon={icons.truck} title="Booked for {day_name(date)}">
      "Someone has to be home that day. If that changes, untick the date, and you'll keep your place in line."
    </Banner>
    :connected(date) => <Banner
      tone="done"
      icon={icons.flame}
      title="Connected on {day_name(date)}"
    >
      "Your home is on piped gas. There's nothing more to do."
    </Banner>
  }
}

view Banner(tone: Literal, icon: icons.Drawing, title: Str, children: view()) {
  <div class="banner {tone}" role="status">
    <Icon name={icon}/>
    <div><h2>{title}</h2><p>children()</p></div>
  </div>
}
