// Phrases that several screens use.
import locale
import time { Date }

// Gives a date as "Tuesday, Mar 9".
pub fn day_name(date: Date) -> Text {
  "{locale.date(date, :weekday)}, {locale.date(date, :month_and_day)}"
}

pub fn days_text(count: Int) -> Text { count.with_noun("day", "days") }
pub fn homes_text(count: Int) -> Text { count.with_noun("home", "homes") }
