// Tells a household where it stands, and what to do next.
import icons { Icon }
import time { Date }
import widgets/dialog
import ../../src/dates
import ../../src/holds
import ../../src/homes { HomePage }
import ../../src/model { Hold }
import ./reasons { WhyHeld }
import ./words { day_name, days_text, homes_text }

pub view HomeStatus(home: HomePage) {
  match home.status {
    :pending => <Banner tone="quiet" icon={icons.hourglass} title="Waiting for approval">
      "You can tick dates now. They'll count once the coordinator has approved your home."
    </Banner>
    :waiting if home.is_overdue => <Banner
      tone="urgent"
      icon={icons.clock_alert}
      title="You don't need any neighbors"
    >
      "You've waited over {days_text(home.limits.max_wait_days)}, so a crew can come for your home alone."
    </Banner>
    :waiting => <Banner tone="quiet" icon={icons.users} title="Waiting for a day">
      "A crew can come once {homes_text(home.limits.min_homes)} in this building can do the same date. The more dates you tick, the likelier that is."
    </Banner>
    :held(hold) => <OnHold home={home} hold={hold}/>
    :booked(date) => <Booking home={home} date={date}/>
    :connected(date) => <Banner
      tone="done"
      icon={icons.flame}
      title="Connected on {day_name(date)}"
    >
      "Your home is on piped gas. There's nothing more to do."
    </Banner>
  }
}

view OnHold(home: HomePage, hold: Hold) {
  <Banner tone="urgent" icon={icons.circle_pause} title="On hold since {day_name(hold.since)}">
    <strong class="why"><WhyHeld hold={hold}/></strong>
    "Your wait stands still, and your ticks don't count until the coordinator releases your home."
    if hold.request is :asked(_) {
      " You've told the coordinator that you're ready."
    } else if home.may_say_ready {
      <button on.click={await Server.holds.say_ready(home.id)}>"We're ready"</button>
    }
  </Banner>
}

view Booking(home: HomePage, date: Date) {
  live may_withdraw = home.dates.any(it => it.date == date and it.may_change)

  action withdraw(asked_about: Date) {
    skip if running

    question = "Withdraw {day_name(asked_about)}?"
    detail = "The crew won't come to this home that day. It keeps its place in line."
    if await dialog.confirm(question, detail, accept: "Withdraw", is_destructive: true) {
      await Server.dates.set(home.id, asked_about, false)
    }
  }

  <Banner tone="booked" icon={icons.truck} title="Booked for {day_name(date)}">
    if @may_withdraw {
      "Someone has to be home that day. If that changes, withdraw so that a neighbor can have the place."
      <button on.click={withdraw(date)}>"Withdraw this date"</button>
    } else {
      "The crew hasn't yet reported how that day went."
    }
  </Banner>
}

view Banner(tone: Literal, icon: icons.Drawing, title: Str, children: view()) {
  <div class="banner {tone}" role="status">
    <Icon name={icon}/>
    <div><h2>{title}</h2><p>children()</p></div>
  </div>
}
