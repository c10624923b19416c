// Phrases that several screens use.
import locale
import time { Date }
import extra/text_order

// Gives a date as "Tuesday, Mar 9".
pub fn day_name(date: Date) -> Text {
  "{locale.date(date, :weekday)}, {locale.date(date, :month_and_day)}"
}

pub fn days_text(count: Int) -> Text { count.with_noun("day", "days") }
pub fn homes_text(count: Int) -> Text { count.with_noun("home", "homes") }

pub fn reminder_to_phone(apartments: [Text]) -> Text? {
  if apartments.is_empty() { return none }
  doors = locale.list(apartments.sorted_by(it => text_order.sort_key(it)))
  noun = if apartments.size == 1 { "apartment" } else { "apartments" }
  "Homes with no active account get no email, so please phone {noun} {doors}."
}
