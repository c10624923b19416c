import ./model { Schedule }

// Scenes start on Monday, March 1, 2027.
pub fn march(day: Int) -> Date { Date.of(2027, 3, day) else panic("no such day") }

test "a date is open from the notice to the horizon, on the days that the crew works" {
  var db = State { schedule: Schedule { notice_days: 2, weeks_ahead: 3 } }
  db.days_off.put(march(10), "Training")
  expect closure(db, march(2), march(1)) == :past
  expect closure(db, march(2), march(each(2, 3))) == :too_soon
  expect closure(db, march(2), march(each(4, 5, 8, 23))) is none
  expect closure(db, march(2), march(each(6, 7, 10))) == :not_working
  expect closure(db, march(2), march(24)) == :too_far
  expect closure(db, march(2), Date { year: 9999, month: 12, day: 31 }) == :too_far
}

test "today is the neighborhood's date" {
  db = State { schedule: Schedule { time_zone: "Asia/Kolkata" } }
  expect today(db, march(1).start_of_day() + 18h) == march(1)
  expect today(db, march(1).start_of_day() + 19h) == march(2)
}
