// What the email about approvals, bookings and holds says, and to whom. Each letter is queued in
// the change that causes it, so that a crash can't lose it, and src/delivery.stet sends it.
import json { Json }
import time { Date }
import server/backend { Tx }
import server/jobs
import ./access
import ./calendar
import ./model { DayKey, Hold, Home, Miss, Reason, Remark, Status }
import ./state { State }

pub type News =
  | approved
  | removed
  | booked(Date)
  | withdrawn(Date)
  | canceled(Date)
  | moved(from: Date)  // `with_new_date` adds the other date, as the letter is sent.
  | missed(Miss)
  | unmarked(Date)  // Its mark was undone, and it has no booking to go back to.
  | held(Hold)
  | turned_down(Remark)
  | released

fn News.subject(self) -> Text {
  match self {
    :approved => "Your home has been approved"
    :removed => "Your home has been taken off the list"
    :booked(date) => "Your gas connection is booked for {calendar.in_words(date)}"
    :withdrawn(date) | :moved(date) => "You're no longer booked for {calendar.in_words(date)}"
    :canceled(date) => "Your gas connection on {calendar.in_words(date)} is canceled"
    :missed(Miss { date, .. }) | :unmarked(date) =>
      "Your home wasn't connected on {calendar.in_words(date)}"
    :held(_) => "Your home was put on hold"
    :turned_down(_) => "The coordinator doesn't think that your home is ready yet"
    :released => "Your home was released from its hold"
  }
}

fn News.advice(self) -> Text {
  match self {
    :approved => "Tick every date when someone can be home."
    :removed => "If that's a mistake, register it again or speak to the coordinator."
    :booked(_) => "Someone has to be home that day. If that changes, please withdraw the date."
    :moved(_) => "That day was moved. Your home's page shows where it stands now."
    :withdrawn(_) | :canceled(_) | :unmarked(_) =>
      "You keep your place in line. Tick every date when someone can be home."
    :missed(miss) => explained(miss.reason, miss.remark)
    :held(hold) => explained(hold.reason, hold.remark)
    :turned_down(remark) => explained(none, remark)
    :released =>
      "It rejoined the line with its ticks, and with the wait that it had when it was held."
  }
}

fn explained(reason: Reason?, remark: Remark) -> Text {
  var lines = List<Text>()
  if reason is some(given) { lines.push("Reason: {given.label}") }
  if not remark.is_blank() { lines.push("Remark: {remark}") }
  lines.join("\n")
}

fn News.topic(self) -> Text {
  match self {
    :approved | :removed => "home"
    :booked(date) | :withdrawn(date) | :canceled(date) | :moved(date) | :unmarked(date) => "{date}"
    :missed(miss) => "{miss.date}"
    :held(_) | :turned_down(_) | :released => "hold"
  }
}

pub data Letter {
  account_id: Text,
  subject: Text,
  text: Text,
  says_if_held: Bool = false,
  moved_from: Date? = none,
}

pub Letter is Json { is_saved = true }

pub data Letters {}

pub Letters is jobs.Queue {
  name = "letters"
  Value = Letter
}

// Writes to a home's resident, if it has one. This replaces any letter to them on the same topic
// that hasn't gone yet, so that after an outage "booked" doesn't arrive later than "canceled".
pub fn tell_resident(db: State, edit tx: Tx, home_id: Str, news: News) {
  account_id = db.homes.get(home_id)?.resident_id else return
  owner = owner_of(account_id, news)
  Letters {}.remove_for(edit tx, owner)
  Letters {}.add(edit tx, owner, Letter {
    account_id,
    subject: news.subject(),
    text: news.advice(),
    says_if_held: news is :missed(_) | :held(_) | :turned_down(_) | :released,
    moved_from: if news is :moved(date) { date } else { none },
  })
}

fn owner_of(account_id: Str, news: News) -> Text { "{account_id} {news.topic()}" }

// One letter replaces those about both dates. Its topic is the old date, so that later news of the
// new one can't replace it, and leave the household expecting the crew on the old.
pub fn tell_of_move(db: State, edit tx: Tx, home_id: Str, date: Date, new_date: Date) {
  account_id = db.homes.get(home_id)?.resident_id else return
  Letters {}.remove_for(edit tx, owner_of(account_id, :booked(new_date)))
  tell_resident(db, edit tx, home_id, :moved(date))
}

// The home had no account until now, so this is its first mail about a booking or a hold.
pub fn tell_of_handover(
  db: State,
  edit tx: Tx,
  home_id: Str,
  old_status: Status,
  home: Home,
  today: Date,
) {
  match home.status {
    :waiting if old_status is :booked(date) => {
      tell_resident(db, edit tx, home_id, :withdrawn(date))
      tell_of_withdrawal(db, edit tx, (date, home.building_id))
    }
    :booked(date) if date >= today => tell_resident(db, edit tx, home_id, :booked(date))
    :held(hold) => tell_resident(db, edit tx, home_id, :held(hold))
    else => {}
  }
}

// Writes to whoever confirmed a day, since they may have printed its work list. If they're no
// longer a coordinator, it writes to all who are instead.
pub fn tell_of_withdrawal(db: State, edit tx: Tx, key: DayKey) {
  day = db.days.get(key) else panic("a booked home has a day")
  var coordinators = tx.members.list().items.filter(access.is_serving_coordinator)
  if coordinators.any(it => it.id == day.confirmed_by) {
    coordinators.retain(it => it.id == day.confirmed_by)
  }

  for coordinator in coordinators {
    Letters {}.add(edit tx, "coordinators", Letter {
      account_id: coordinator.id,
      subject: "A home has withdrawn from {calendar.in_words(key.0)}",
      text: "The work list for {db.building_on(key).name} has changed. Check that it's still worth a trip.",
    })
  }
}

// This is worked out as a letter is sent, since an outage can deliver letters on different topics
// out of order. A household that last read "on hold" would otherwise wait for a release in vain.
fn hold_advice(db: State, account_id: Str) -> Str {
  match db.homes.find(it => it.resident, account_id).map(((_, home)) => home.status) {
    some(:held(_)) => "Your home is on hold, and won't be booked until the coordinator releases it. When it's ready, press \"We're ready\" on its page."
    some(:waiting) =>
      "Your home isn't on hold. It's in line, so tick every date when someone can be home."
    else => "Your home isn't on hold."
  }
}

// The new date is also looked up as the letter is sent. If the home has moved again or withdrawn
// since, a letter that named the first move's date could arrive last, and be believed.
fn Letter.with_new_date(self, db: State) -> Letter {
  date = @moved_from else return self
  (_, home) = db.homes.find(it => it.resident, @account_id) else return self
  :booked(new_date) = home.status else return self
  if new_date == date {
    // It has come back since this try began.
    return Letter { ..self, subject: News.booked(date).subject(), text: News.booked(date).advice() }
  }

  (old_day, new_day) = (calendar.in_words(date), calendar.in_words(new_date))
  Letter {
    ..self,
    subject: "Your gas connection has moved from {old_day} to {new_day}",
    text: "The crew won't come on {old_day}. Someone has to be home on {new_day}. If that changes, please withdraw the date.",
  }
}

// Returns the subject and the text to send now.
pub fn Letter.worded(self, db: State) -> (Text, Text) {
  letter = @with_new_date(db)
  var text = "{letter.subject}.\n\n{letter.text}\n\n"
  if letter.says_if_held { text.add("{hold_advice(db, @account_id)}\n\n") }
  (letter.subject, text)
}
