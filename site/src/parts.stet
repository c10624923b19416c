// Small drawings for the lists of days.
import locale
import time { Date }

// Draws a date as a leaf from a tear-off calendar.
pub view DateLeaf(date: Date) {
  <time class="leaf" datetime="{date}">
    <span>{locale.date(date, :short_weekday)}</span>
    <strong>{locale.date(date, :month_and_day)}</strong>
  </time>
}

// Draws one block for each home that a day can hold.
pub view Places(taken: Int, added: Int, total: Int) {
  <span class="places" role="img" aria-label="{taken + added} of {total} places">
    for place in 0..max(total, taken + added) {
      <i class.taken={place < taken} class.added={taken <= place < taken + added}></i>
    }
  </span>
}
