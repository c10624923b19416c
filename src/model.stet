// The records that the server saves. A form shows the message that follows each `where`.
import json { Json }
import time { Date }

pub type Name = Text
  where not it.is_blank() and it.char_count() <= 100, "Enter a name of up to 100 characters."

// ## Buildings

pub type Address = Text where it.char_count() <= 200, "Keep the address to 200 characters."
pub type HomeCount = Int where 1 <= it <= 99, "Choose from 1 to 99 homes."
pub type WaitDays = Int where 1 <= it <= 999, "Choose from 1 to 999 days."

pub data Limits { min_homes: HomeCount = 4, max_homes: HomeCount = 8, max_wait_days: WaitDays = 45 }
  where min_homes <= max_homes, "The fewest homes can't be more than the most."

pub data Building { name: Name, address: Address, limits: Limits = Limits {} }

// ## Homes

// A home is pending until a coordinator approves it. One that's held is out of the line.
pub type Status = pending | waiting | booked(Date) | connected(Date) | held(Hold)

pub type Remark = Text where it.char_count() <= 200, "Keep the remark to 200 characters."

pub table Reason | label: Str {
  out_of_time    | "Out of time"
  nobody_home    | "Nobody home"
  not_ready      | "Not ready"
}

// A day on which a home was booked, and wasn't connected.
pub data Miss { date: Date, reason: Reason, remark: Remark }

// Whether the resident has said "We're ready". Ids sort in the order that requests were made.
pub type Request = unasked | asked(id: Text) | turned_down

pub data Hold {
  since: Date,
  reason: Reason? = none,  // This is none if a coordinator chose to hold the home.
  remark: Remark,
  request: Request = :unasked,
}

// A tick or a withdrawal. A later answer has a higher number, even if it's for another home.
pub data Answer { date: Date, is_ticked: Bool, number: Int }

// What planning needs to know of a home. Who lives there is in its Household.
pub data Home {
  building_id: Text,
  resident_id: Text?,  // This is none if the household has no account.
  waiting_since: Date,
  status: Status,
  dates: List<Date> = [],  // when someone can be home
  // These tell a date that was withdrawn from one that was never ticked.
  answers: List<Answer> = [],
  misses: List<Miss> = [],    // by date
  absences: List<Date> = [],  // the misses with nobody home since its last release
  was_held: Bool = false,     // now or ever
}

// The date of the work list that this home is on.
pub fn Home.visit(self) -> Date? {
  match @status {
    :booked(date) | :connected(date) => date
    :pending | :waiting | :held(_) => none
  }
}

pub fn Home.hold(self) -> read Hold? {
  if @status is :held(hold) { hold } else { none }
}

// The date that this home's wait has reached. It stands still during a hold.
pub fn Home.waited_until(self, today: Date) -> Date {
  if @status is :held(hold) { hold.since } else { today }
}

pub type Apartment = Text
  where not it.is_blank() and it.char_count() <= 20, "Enter an apartment of up to 20 characters."

pub type Phone = Text
  where not it.is_blank() and it.char_count() <= 40, "Enter a phone number of up to 40 characters."

pub type Note = Text where it.char_count() <= 300, "Keep the note to 300 characters."

pub data Household { apartment: Apartment, contact_name: Name, phone: Phone, note: Note }

pub Household is Json

// ## Days

pub type DayKey = (Date, Text)  // The text is the building's id.

// A crew's visit to one building on one date. Each home's status says whether it's on the list.
pub data Day {
  confirmed_by: Text,
  is_finished: Bool = false,
  final_list: List<Text> = [],  // its homes when it was finished, including any that were missed

  // This is new whenever homes are booked for it, so a day that goes and comes back is another day.
  revision: Text = "",
}

// ## The crews' schedule

pub type Weekday = monday | tuesday | wednesday | thursday | friday | saturday | sunday
pub type Weekdays = List<Weekday> where 1 <= it.size <= 7, "Tick at least one working day."
pub type NoticeDays = Int where 1 <= it <= 14, "Choose from 1 to 14 days."
pub type WeeksAhead = Int where 3 <= it <= 12, "Choose from 3 to 12 weeks."
pub type CrewCount = Int where 1 <= it <= 50, "Choose from 1 to 50 crews."

pub data Schedule {
  weekdays: Weekdays = [:monday, :tuesday, :wednesday, :thursday, :friday],
  notice_days: NoticeDays = 2,
  weeks_ahead: WeeksAhead = 4,
  crews: CrewCount = 1,
  time_zone: Text = "UTC",
}

pub Schedule is Json
